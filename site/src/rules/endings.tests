test "an ending takes in the formats that it wraps" {
  expect cut("app-1.2.TAR.gz") == ("app-1.2", "tar.gz")
  expect cut("os-24.04.iso.torrent") == ("os-24.04", "iso.torrent")
  expect cut("app-1.2.7z") == ("app-1.2", "7z")
  expect cut("app-1.2.7z.001") == ("app-1.2", "7z.001")
  expect cut("app-1.2.tar.bz2.b2") == ("app-1.2.tar.bz2", "b2")
}

test "a number, a machine or a stage isn't an ending" {
  path = each("app-1.2", "app-1.2.linux", "app-1.2.beta", "1.x/README", "app.", "")
  expect cut(path) == (path, "")
}

test "nor is one that has digits" {
  lasts = """
    x64 X86 amd64 i686 win64 linux32 64 64bit armv6 sparc64 osx10 ubuntu22 amd64a1 linuxb2 rc1 beta2
    dev0 RC1x a1 b2 m3 sp1 post1 v2 1 20240115
    """
  for last in lasts.words() { expect of("app-1.2-setup-x.{last}") == "" }
  for path in "app-1.001 app-v1.001 app-1.2rc1 app-1.1.1w app-2.0-rc.1 app-x64.1.2 a.zip.x64 a.zip.rc1".words() {
    expect (path, of(path)) == (path, "")
  }
}
