// Works on paths as text, without looking at any file.

pub fn file_name(path: Str) -> Str { path.cut_last('/').1 else path }

// A relative path begins at `folder`, if that's known.
pub fn located(path: Str, folder: Str?) -> Text {
  if not path.starts_with("/") and folder is some(start) {
    tidied("{start}/{path}")
  } else {
    tidied(path)
  }
}

// Takes out each . and .. that it can, so that a file has one name wherever it's run from.
fn tidied(path: Str) -> Text {
  var names = List<Str>()
  for name in path.split('/') {
    if name == ".." and names.last() is some(last) and last != ".." {
      _ = names.pop()
    } else if name != "." and name != "" {
      names.push(name)
    }
  }

  "{if path.starts_with("/") { "/" } else { "" }}{names.join("/")}"
}
