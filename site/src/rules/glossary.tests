test "the author's answers come before the usual meanings" {
  var glossary = Glossary {}
  expect glossary.processor("64") == Processor.x64 and glossary.system("kylin") is none
  glossary.processors["64"] = :arm64
  glossary.systems["kylin"] = :linux
  expect glossary.processor("64") == Processor.arm64 and glossary.system("kylin") == System.linux
}

test "a strange word is a test until it's vouched for, and a beta always is" {
  expect Glossary {}.stage("hotfix") == :development
  vouched = Glossary { stable_words: ["hotfix", "beta"] }
  expect vouched.stage("hotfix") == :stable and vouched.stage("beta") == :beta
}

// Projects use a bare "arm" for both widths, so the author has to be asked.
expect usual_processor("arm") is none

// The claims take these tables on trust, so here they are again, from the other side.
test "each usual word means its own system" {
  (system, spellings) = each(
    (System.windows, "windows win win32 win64"),
    (System.macos, "macos mac macosx osx darwin"),
    (System.linux, "linux"),
    (System.android, "android linux-android androideabi linux-androideabi"),
    (System.ios, "ios"),
    (System.harmony, "harmonyos ohos 鸿蒙"),
    (System.other, "freebsd openbsd netbsd aix solaris sunos illumos"),
    (System.source, "src source sources 源码"),
  )
  for word in spellings.words() { expect Glossary {}.system(word) == system }
}

test "each usual word means its own processor" {
  (processor, spellings) = each(
    (Processor.x64, "x64 x86_64 x86-64 amd64 intel intel64 64 64bit 64-bit"),
    (Processor.arm64, "arm64 aarch64 arm64-v8a arm_64 arm-64 aarch_64"),
    (Processor.x86, "x86 i386 i586 i686 ia32 386 32 32bit 32-bit"),
    (Processor.arm32, "arm32 armhf armv7 armv7l armeabi-v7a"),
    (Processor.loong64, "loong64 loongarch64 龙芯"),
    (Processor.riscv64, "riscv64"),
    (Processor.universal, "universal universal2 noarch all"),
    (Processor.other, "ppc64 ppc64le ppc64el s390x mips64 mips64el mips64le armel"),
  )
  for word in spellings.words() { expect Glossary {}.processor(word) == processor }
}

test "each usual test word is noticed anywhere, and isn't stable" {
  spellings = """
    nightly snapshot snapshots daily dev canary unstable experimental alpha 内测 内测版 beta test
    testing 测试 测试版 pre prerelease preview 预览版 insider insiders ea eap rc appbeta 公开预览
    """
  for word in spellings.words() {
    expect hints_at_test(word) and Glossary {}.stage(word) != :stable
  }
}

test "a word that only counts beside a number keeps its meaning" {
  for word in "git svn next edge cr a m milestone b".words() {
    expect usual_stage(word) is some(stage) and stage != :stable and not hints_at_test(word)
  }

  for word in "lts esr stable final ga release post patch sp p u".words() {
    expect Glossary {}.stage(word) == :stable and not hints_at_test(word)
  }
}
