// What the words in file names mean. Every word here is in lower case.
import json { Json }
import ./machine { Processor, System }
import ./release { Stage }

pub table usual_system(word: Str) -> System? {
  "windows" or "win" or "win32" or "win64"    => :windows
  "macos" or "mac" or "macosx" or "osx" or "darwin" => :macos
  "linux"                                     => :linux
  "android" or "linux-android"                => :android
  "androideabi" or "linux-androideabi"        => :android
  "ios"                                       => :ios
  "harmonyos" or "ohos" or "鸿蒙"             => :harmony
  "freebsd" or "openbsd" or "netbsd" or "aix" => :other
  "solaris" or "sunos" or "illumos"           => :other
  "src" or "source" or "sources" or "源码"    => :source
  else                                        => none
}

pub table usual_processor(word: Str) -> Processor? {
  "x64" or "x86_64" or "x86-64" or "amd64"     => :x64
  "intel" or "intel64" or "64" or "64bit" or "64-bit" => :x64
  "arm64" or "aarch64" or "arm64-v8a"          => :arm64
  "arm_64" or "arm-64" or "aarch_64"           => :arm64
  "x86" or "i386" or "i586" or "i686" or "ia32" => :x86
  "386" or "32" or "32bit" or "32-bit"         => :x86
  "arm32" or "armhf" or "armv7" or "armv7l"    => :arm32
  "armeabi-v7a"                                => :arm32
  "loong64" or "loongarch64" or "龙芯"         => :loong64
  "riscv64"                                    => :riscv64
  "universal" or "universal2" or "noarch" or "all" => :universal
  "ppc64" or "ppc64le" or "ppc64el" or "s390x" => :other
  "mips64" or "mips64el" or "mips64le" or "armel" => :other
  else                                         => none
}

// Words that mark a test release wherever they stand in a path.
table stage_flagged_by(word: Str) -> Stage? {
  "nightly" or "snapshot" or "snapshots" or "daily" => :development
  "nightlies" or "dailies" or "weekly" or "weeklies" => :development
  "dev" or "canary" or "unstable" or "experimental" => :development
  "alpha" or "内测" or "内测版"            => :alpha
  "beta" or "test" or "testing" or "测试" or "测试版" => :beta
  "pre" or "prerelease" or "preview" or "预览版" => :preview
  "prereleases"                            => :preview
  "insider" or "insiders" or "ea" or "eap" => :preview
  "rc"                                     => :candidate
  else                                     => none
}

const telling_words: List<Text> = [
  "alpha", "beta", "nightly", "snapshot", "preview", "测试", "内测", "公测", "预览", "开发版",
  "体验版", "尝鲜", "候选",
]

// It also looks inside a word, for names such as "AppBeta", and since Chinese has no spaces.
pub fn hints_at_test(word: Str) -> Bool {
  stage_flagged_by(word) is not none
    or telling_words.any(part => word.contains(part))
    or latin_inside(word).any(inner => stage_flagged_by(inner) is not none)
}

// The words that run into Chinese characters or punctuation, as in "rc版" or "（mac）".
pub fn latin_inside(word: Str) -> List<Text> {
  if word.bytes.all(byte => byte < 0x80) { return [] }
  spaced = word.bytes.map(byte => if byte < 0x80 { byte } else { ' ' }).utf8_lossy()
  spaced.words().list().map(inner => inner.text())
}

// Words that mark a test release as a folder's name, but may be part of a product's, as in
// SDL2-devel.
pub fn is_test_channel(word: Str) -> Bool {
  word is "edge" | "next" | "devel" | "development" | "trunk" | "staging" | "candidate"
    | "candidates"
}

// These also count words such as the "b" of 3.0b2, which mean nothing away from a number.
pub table usual_stage(word: Str) -> Stage? {
  "git" or "svn" or "next" or "edge"  => :development
  "devel" or "development" or "trunk" or "staging" => :development
  "cr" or "candidate" or "candidates" => :candidate
  "a" or "m" or "milestone"           => :alpha
  "b"                                 => :beta
  "lts" or "esr" or "stable" or "final" or "ga" => :stable
  "release" or "post" or "patch" or "sp" or "p" or "u" => :stable
  else                                => stage_flagged_by(word)
}

// No answer of the author's can make these stable, as one can the "dev" in Dev-Cpp.
pub fn always_means_test(word: Str) -> Bool {
  word is "alpha" | "beta" | "rc" | "nightly" | "prerelease"
}

pub fn is_machine_word(word: Str) -> Bool {
  usual_system(word) is not none or usual_processor(word) is not none
}

// The author's own answers, which come before the usual meanings.
pub data Glossary {
  systems: Map<Text, System> = Map(),
  processors: Map<Text, Processor> = Map(),
  stable_words: List<Text> = [],
}

pub Glossary is Json

pub fn Glossary.system(self, word: Str) -> System? {
  if @systems.get(word) is some(system) { system } else { usual_system(word) }
}

pub fn Glossary.processor(self, word: Str) -> Processor? {
  if @processors.get(word) is some(processor) { processor } else { usual_processor(word) }
}

// A word that nobody has vouched for counts as a test, which is the safer mistake.
pub fn Glossary.stage(self, word: Str) -> Stage {
  claim if word is "alpha" | "beta" | "rc" | "nightly" | "prerelease" { result != :stable }
  claim if result == :stable { @stable_words.has(word) or usual_stage(word) == Stage.stable }
  claim if not @stable_words.has(word) and usual_stage(word) is some(usual) { result == usual }

  if @stable_words.has(word) and not always_means_test(word) { return :stable }
  usual_stage(word) else :development
}

// The Release mark is no part of the product's name, so no answer reaches a test word there.
pub fn Glossary.stage_in_mark(self, word: Str) -> Stage {
  claim (result == :stable) == (not hints_at_test(word) and @stage(word) == :stable)

  if hints_at_test(word) { stage_flagged_by(word) else :development } else { @stage(word) }
}
