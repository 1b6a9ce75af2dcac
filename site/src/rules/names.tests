fn shown(text: Str) -> Text { pieces(text).join("|") }

test "a name is cut where a person would cut it" {
  expect shown("node-v20.11.0-linux-x86_64") == "node|-|v|20.11.0|-|linux|-|x86_64"
  expect shown("go1.22rc1.darwin-arm64") == "go|1.22|rc|1|.|darwin|-|arm64"
  expect shown("3.0/vlc-win64") == "3.0|/|vlc|-|win|64"
  expect shown("砚台_2.1_arm64-v8a") == "砚台|_|2.1|_|arm64-v8a"
  expect shown("allegro") == "allegro"
}

test "the pieces join up into the name" (text: Text) { expect pieces(text).join("") == text }

test "an ending takes in the formats that it wraps" {
  expect cut_ending("app-1.2.TAR.gz") == ("app-1.2", "tar.gz")
  expect cut_ending("os-24.04.iso.torrent") == ("os-24.04", "iso.torrent")
  expect cut_ending("app-1.2.7z") == ("app-1.2", "7z")
  expect cut_ending("app-1.2.7z.001") == ("app-1.2", "7z.001")
  expect cut_ending("app-1.2.tar.bz2.b2") == ("app-1.2.tar.bz2", "b2")
}

test "a number, a machine or a stage isn't an ending" {
  path = each("app-1.2", "app-1.2.linux", "app-1.2.beta", "1.x/README", "app.", "")
  expect cut_ending(path) == (path, "")
}

expect (folder("a/b/c.zip"), file_name("a/b/c.zip"), folder("c.zip")) == ("a/b/", "c.zip", "")

test "nor is one that has digits" {
  lasts = """
    x64 X86 amd64 i686 win64 linux32 64 64bit armv6 sparc64 osx10 ubuntu22 amd64a1 linuxb2 rc1 beta2
    dev0 RC1x a1 b2 m3 sp1 post1 v2 1 20240115
    """
  for last in lasts.words() { expect ending("app-1.2-setup-x.{last}") == "" }
  for path in "app-1.001 app-v1.001 app-1.2rc1 app-1.1.1w app-2.0-rc.1 app-x64.1.2 a.zip.x64 a.zip.rc1".words() {
    expect (path, ending(path)) == (path, "")
  }
}

test "a processor's word that begins with a letter is one piece, whatever number follows its dot" (
  numbers: [u8; 3],
  count: u8,
  is_capital: Bool,
) {
  spellings = """
    x64 x86_64 x86-64 amd64 intel intel64 arm64 aarch64 arm64-v8a arm_64 arm-64 aarch_64 x86 i386 i586
    i686 ia32 arm32 armhf armv7 armv7l armeabi-v7a loong64 loongarch64 riscv64 universal universal2
    noarch ppc64 ppc64le ppc64el s390x mips64 mips64el mips64le armel
    """
  release = numbers[..1 + count % 3].map(number => "{number}").join(".")
  for spelling in spellings.words() {
    word = if is_capital { spelling.upper_ascii() } else { spelling.text() }
    for joint in [".", "-", "/"] {
      expect shown("app{joint}{word}.{release}") == "app|{joint}|{word}|.|{release}"
    }
  }

  for width in ["32", "64", "386"] {
    expect shown("app-{width}.{release}") == "app|-|{width}.{release}"
  }
}
