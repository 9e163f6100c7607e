import system { FakeDisk }

with Fs, Disk, FileInfo, FileControl = FakeDisk.new()

fn install(path: Path, line: Str) {
  for folder in ["nodes", "ways"] { io.make_folders("/maps/{folder}") }
  io.save(path, "{line}\n")
  file_details.chmod(path, 0o755)
}

fn command(line: Str, folder: Str = "/maps", pwd: Str = "/maps") -> Command {
  words: List<Text> = line.words().map(word => copy word)
  Command { executable: words[0], words, short_name: file_name(words[0]), folder, pwd }
}

test "a program that's only given a script isn't named after it" {
  install("/maps/step", "#!/usr/bin/env python3")
  expect command("cat ./step").stage() == "cat"
  expect command("timeout 9 python3 ./step").stage() == "timeout"
  expect command("python3 driver.py ./step").stage() == "/maps/driver.py"
  expect command("./nodes nodes").stage() == "/maps/nodes"
}

test "an interpreter that env starts can be a script, or have quoted options" {
  install("/maps/runner", "#!/bin/sh")
  install("/maps/step", "#!/usr/bin/env runner")
  expect Command { ..command("/bin/sh /maps/runner ./step"), short_name: "runner" }.stage()
    == "/maps/step"

  install("/maps/step", "#!/usr/bin/env -S awk -F ';' -f")
  expect command("awk -F ; -f ./step town.pbf").stage() == "/maps/step"
}

test "a script that's gone is known by the kernel's name for it" {
  short_name = "überlängen-ki".bytes[..15].utf8_lossy()
  expect Command { ..command("tclsh ./überlängen-kit"), short_name }.stage()
    == "/maps/überlängen-kit"
  cut = "abcdefghijklmnö".bytes[..15].utf8_lossy()
  expect Command { ..command("tclsh ./abcdefghijklmnö"), short_name: cut }.stage()
    == "/maps/abcdefghijklmnö"
}

test "a relative path begins at PWD if the script isn't in the process's folder, or can't be seen" {
  install("/maps/nodes/main.py", "")
  expect command("python3 main.py", "/maps/ways", "/job").stage() == "/job/main.py"
  expect command("python3 main.py", "/maps/nodes", "/job").stage() == "/maps/nodes/main.py"
  Fs.denied = ["/maps/nodes/main.py"]
  expect command("python3 main.py", "/maps/nodes", "/job").stage() == "/job/main.py"
}

test "a folder keeps the name of the link that led to it, and a linked script is its folder's" {
  install("/maps/main.py", "")
  file_details.make_symlink("/maps", "/job")
  expect command("python3 main.py", "/maps", "/job").stage() == "/job/main.py"

  file_details.make_symlink("/maps/main.py", "/maps/ways/main.py")
  expect command("python3 main.py", "/maps/ways", "/maps").stage() == "/maps/ways/main.py"
}
