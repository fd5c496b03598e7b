test "the longest prefix decides, and --not-mine wins a tie" {
  prefixes = Prefixes {
    own: ["app/venv/ours/", "app/", "tools/"],
    not_own: ["app/venv/", "tools/"],
  }

  expect prefixes.owns("app/a.py") and prefixes.owns("app/venv/ours/db.py")
  expect not prefixes.owns(each("app/venv/json.py", "tools/t.py", "lib/a.py", ""))
}

test "names are compared as plain text" {
  prefixes = Prefixes { own: ["app", "*.py"] }
  expect prefixes.owns("app") and prefixes.owns("apple.py") and prefixes.owns("app/../lib/a.py")
  expect not prefixes.owns(each("./app/a.py", "/srv/app/a.py", "App/a.py", "ap"))
}

test "a path's own line is its innermost frame that's in an own file" {
  path = ["app", "lib", "app", "lib"].map(file => Frame { file, line: 1 })
  expect Prefixes { own: ["app"] }.find_own_line(path) == 2
  expect Prefixes {}.find_own_line(path) is none
}
