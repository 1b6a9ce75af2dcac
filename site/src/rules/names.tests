fn shown(text: Str) -> Text { pieces(text).join("|") }

test "a name is cut where a person would cut it" {
  expect shown("node-v20.11.0-linux-x86_64") == "node|-|v|20.11.0|-|linux|-|x86_64"
  expect shown("go1.22rc1.darwin-arm64") == "go|1.22|rc|1|.|darwin|-|arm64"
  expect shown("3.0/vlc-win64") == "3.0|/|vlc|-|win|64"
  expect shown("砚台_2.1_arm64-v8a") == "砚台|_|2.1|_|arm64-v8a"
  expect shown("allegro") == "allegro"
}

test "the pieces join up into the name" (text: Text) { expect pieces(text).join("") == text }

test "an ending takes in the formats that it wraps" {
  expect cut_ending("app-1.2.TAR.gz") == ("app-1.2", "tar.gz")
  expect cut_ending("os-24.04.iso.torrent") == ("os-24.04", "iso.torrent")
  expect cut_ending("app-1.2.7z") == ("app-1.2", "7z")
}

test "a number, a machine or a stage isn't an ending" {
  path = each("app-1.2", "app-1.2.linux", "app-1.2.beta", "1.x/README", "app.", "")
  expect cut_ending(path) == (path, "")
}

expect (folder("a/b/c.zip"), file_name("a/b/c.zip"), folder("c.zip")) == ("a/b/", "c.zip", "")
