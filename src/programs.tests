test name_of {
  "osm2pgsql", ["--style", "flex.lua"]              => "osm2pgsql"
  "nodes", ["town.pbf"]                             => "nodes"
  "dash", ["./import", "town.pbf"]                  => "import"
  "dash", ["-c", "cd maps && ./import.sh"]          => "dash"
  "python3.11", ["-u", "bin/ways.py", "town.pbf"]   => "bin/ways.py"
  "python3.11", ["-m", "maps.ways", "town.pbf"]     => "maps.ways"
  "python3.11", ["-", "town.pbf"]                   => "python3.11"
  "perl", ["-ne", "print", "town.osm"]              => "perl"
  "java", ["-Xmx8g", "-jar", "planetiler.jar"]      => "planetiler.jar"
  "perl", ["-w", "./read-nodes", "town.pbf"]        => "read-nodes"
  "python3.11", ["-u", "./join-ways", "town.pbf"]   => "join-ways"
  "dash", ["-e", "./import", "--style", "flex.lua"] => "import"
  "dash", ["-e", "./import", "-m", "town.pbf"]      => "import"
  "bash", ["-ec", "cd town && ./import.sh"]         => "bash"
  "java", ["-cp", "maps.jar", "maps.Ways", "town.pbf"] => "maps.Ways"
  "python3.11", ["-ummaps.ways", "town.pbf"]        => "maps.ways"
  "bash", []                                        => "bash"
}

// Options from each interpreter's manual, and ways to give it code without a script.
table Manual | program: Str | options: Str                                     | inline: Str {
  bash       | "bash"       | "-e,-eux,-euo pipefail,+o posix,-O extglob,--norc,--rcfile rc.sh" | "-c,-ec,-s"
  python     | "python3.11" | "-u,-sB,-OO,-W error,-Wmodule,-X utf8,-uX importtime" | "-c,-uc,-"
  perl       | "perl"       | "-w,-wT,-Mfeature=say,-I lib,-Ihere,-i.save,-CE" | "-e,-lane,-E"
  ruby       | "ruby3.1"    | "-w,-r ./setup.rb,-rset,-I lib,-W:no-deprecated,--yjit" | "-e,-ne"
  node       | "node"       | "--max-old-space-size=8192,--expose-gc,-r ./env.js,--import tsx" | "-e,-p,--eval"
  lua        | "lua5.4"     | "-W,-l lpeg,-e debug=true"                       | "-"
  php        | "php8.2"     | "-n,-d memory_limit=-1,-derror_reporting=0,-c php.ini" | "-r,-R"
  java       | "java"       | "-Xmx8g,-server,-ea,-cp maps.jar,--add-opens java.base/java.nio=ALL-UNNAMED" | ""
}

// Arguments for the script, which look like things that an interpreter knows.
const arguments: List<Text> = ["town.pbf", "-m", "-c", "-e", "--", "flex.lua", "other.py", "-"]

test "a script is named after itself, whatever options come before it and arguments after" (
  manual: Manual,
  before: List<u8>,
  after: List<u8>,
) {
  known = manual.options.split(',').list()
  options: List<Text> =
    before.flat_map(pick => known[pick % known.size].words().map(word => copy word))
  rest = after.map(pick => arguments[pick % arguments.size])
  for script in ["import", "ways.py"] {
    expect name_of(manual.program, options + [script] + rest) == script
  }

  for inline in manual.inline.split(',') {
    if inline.is_empty() { continue }
    expect name_of(manual.program, options + [inline, "run ./import.sh"] + rest) == manual.program
  }
}

test "a script's path begins at the folder that it was started in, and a module has none" {
  expect name_of("/bin/python3", ["../steps/./ways/"], "/maps/job") == "/maps/steps/ways"
  expect name_of("/bin/java", ["-jar", "ways.jar"], "/maps") == "/maps/ways.jar"
  expect name_of("/bin/python3", ["-m", "ways"], "/maps") == "ways"
  expect name_of("/bin/java", ["Ways"], "/maps") == "Ways"
  expect name_of("/bin/sh", ["../../import"]) == "../../import"
}
