const names: List<Text> = ["app.log", "app.log.1", "BLOG.txt", "Été.LOG", "Makefile"]

fn matching(typed: Str) -> List<Text> { names.filter(name => Filter(typed).matches(name)) }

test "an extension matches only at the end of a name" {
  expect matching(".log") == ["app.log", "Été.LOG"]
  expect matching("*.log") == ["app.log", "Été.LOG"]
  expect matching(".log.1") == ["app.log.1"]
  expect matching(".lo").is_empty()
}

test "text that isn't an extension matches anywhere in a name" {
  expect matching("log") == ["app.log", "app.log.1", "BLOG.txt", "Été.LOG"]
  expect matching("app.log") == ["app.log", "app.log.1"]
}

test "case doesn't matter, even outside ASCII" {
  expect matching("MAKE") == ["Makefile"]
  expect matching("éTÉ") == ["Été.LOG"]
}

test "the first keys of an extension don't hide everything" {
  expect matching("") == names and matching("*") == names
  expect matching("*.") == names[..4]
}

test "a name that isn't UTF-8 can still match" {
  expect Filter(".log").matches(concat([[0xff], ".LOG"]))
}

test "an accented letter matches whether it's stored as one character or two" {
  name: Str = each("R\u{e9}sum\u{e9}.pdf", "Re\u{301}sume\u{301}.pdf")
  expect Filter(each("r\u{e9}sum\u{e9}", "RE\u{301}SUME\u{301}")).matches(name)
  expect not Filter("resume").matches(name)
}

test "a folder matches by its whole name, with case and accents treated as for a file" {
  name: Str = each("R\u{e9}sum\u{e9}s", "Re\u{301}sume\u{301}s")
  expect Filter(each("r\u{e9}sum\u{e9}s", "RE\u{301}SUME\u{301}S")).matches_folder(name)
  expect not Filter(each("resumes", "r\u{e9}sum\u{e9}")).matches_folder(name)
}

test "text that starts with a star matches no folder" {
  expect not Filter(each("*", "*log")).matches_folder(each("*", "*log", "log"))
}
