fn shown(text: Str) -> Text { cut(text).join("|") }

test "a name is cut where a person would cut it" {
  expect shown("node-v20.11.0-linux-x86_64") == "node|-|v|20.11.0|-|linux|-|x86_64"
  expect shown("go1.22rc1.darwin-arm64") == "go|1.22|rc|1|.|darwin|-|arm64"
  expect shown("3.0/vlc-win64") == "3.0|/|vlc|-|win|64"
  expect shown("砚台_2.1_arm64-v8a") == "砚台|_|2.1|_|arm64-v8a"
  expect shown("allegro") == "allegro"
}

test "the pieces join up into the name" (text: Text) { expect cut(text).join("") == text }

test "a processor's word that begins with a letter is one piece, whatever number follows its dot" (
  numbers: [u8; 3],
  count: u8,
  is_capital: Bool,
) {
  spellings = """
    x64 x86_64 x86-64 amd64 intel intel64 arm64 aarch64 arm64-v8a arm_64 arm-64 aarch_64 x86 i386 i586
    i686 ia32 arm32 armhf armv7 armv7l armeabi-v7a loong64 loongarch64 riscv64 universal universal2
    noarch ppc64 ppc64le ppc64el s390x mips64 mips64el mips64le armel
    """
  release = numbers[..1 + count % 3].map(number => "{number}").join(".")
  for spelling in spellings.words() {
    word = if is_capital { spelling.upper_ascii() } else { spelling.text() }
    for joint in [".", "-", "/"] {
      expect shown("app{joint}{word}.{release}") == "app|{joint}|{word}|.|{release}"
    }
  }

  for width in ["32", "64", "386"] {
    expect shown("app-{width}.{release}") == "app|-|{width}.{release}"
  }
}
