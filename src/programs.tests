test name_of {
  "/usr/bin/osm2pgsql", ["--style", "flex.lua"]             => "osm2pgsql"
  "/opt/imposm (deleted)", []                               => "imposm"
  "/usr/bin/nodes", ["town.pbf"]                            => "nodes"
  "/usr/bin/dash", ["./import", "town.pbf"]                 => "import"
  "/usr/bin/dash", ["-c", "cd maps && ./import.sh"]         => "dash"
  "/usr/bin/python3.11", ["-u", "bin/ways.py", "town.pbf"]  => "ways.py"
  "/usr/bin/python3.11", ["-m", "maps.ways", "town.pbf"]    => "maps.ways"
  "/usr/bin/python3.11", ["-", "town.pbf"]                  => "python3.11"
  "/usr/bin/perl", ["-ne", "print", "town.osm"]             => "perl"
  "/opt/jdk/bin/java", ["-Xmx8g", "-jar", "planetiler.jar"] => "planetiler.jar"
  "/usr/bin/bash", []                                       => "bash"
}
