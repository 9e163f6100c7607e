test name_of {
  "osm2pgsql", ["--style", "flex.lua"]              => "osm2pgsql"
  "nodes", ["town.pbf"]                             => "nodes"
  "dash", ["./import", "town.pbf"]                  => "import"
  "dash", ["-c", "cd maps && ./import.sh"]          => "dash"
  "python3.11", ["-u", "bin/ways.py", "town.pbf"]   => "ways.py"
  "python3.11", ["-m", "maps.ways", "town.pbf"]     => "maps.ways"
  "python3.11", ["-", "town.pbf"]                   => "python3.11"
  "perl", ["-ne", "print", "town.osm"]              => "perl"
  "java", ["-Xmx8g", "-jar", "planetiler.jar"]      => "planetiler.jar"
  "perl", ["-w", "./read-nodes", "town.pbf"]        => "read-nodes"
  "python3.11", ["-u", "./join-ways", "town.pbf"]   => "join-ways"
  "dash", ["-e", "./import", "--style", "flex.lua"] => "import"
  "dash", ["-e", "./import", "-m", "town.pbf"]      => "import"
  "bash", ["-ec", "cd town && ./import.sh"]         => "bash"
  "java", ["-cp", "maps.jar", "maps.Ways", "town.pbf"] => "maps.Ways"
  "bash", []                                        => "bash"
}
