// What the words in file names mean. Every word here is in lower case.
import json { Json }
import ./machine { Processor, System }
import ./release { Stage }

pub table usual_system(word: Str) -> System? {
  "windows" or "win" or "win32" or "win64"    => :windows
  "macos" or "mac" or "macosx" or "osx" or "darwin" => :macos
  "linux"                                     => :linux
  "android" or "linux-android"                => :android
  "androideabi" or "linux-androideabi"        => :android
  "ios"                                       => :ios
  "harmonyos" or "ohos" or "鸿蒙"             => :harmony
  "freebsd" or "openbsd" or "netbsd" or "aix" => :other
  "solaris" or "sunos" or "illumos"           => :other
  "src" or "source" or "sources" or "源码"    => :source
  else                                        => none
}

pub table usual_processor(word: Str) -> Processor? {
  "x64" or "x86_64" or "x86-64" or "amd64"     => :x64
  "intel" or "intel64" or "64" or "64bit" or "64-bit" => :x64
  "arm64" or "aarch64" or "arm64-v8a"          => :arm64
  "arm_64" or "arm-64" or "aarch_64"           => :arm64
  "x86" or "i386" or "i586" or "i686" or "ia32" => :x86
  "386" or "32" or "32bit" or "32-bit"         => :x86
  "arm32" or "armhf" or "armv7" or "armv7l"    => :arm32
  "armeabi-v7a"                                => :arm32
  "loong64" or "loongarch64" or "龙芯"         => :loong64
  "riscv64"                                    => :riscv64
  "universal" or "universal2" or "noarch" or "all" => :universal
  "ppc64" or "ppc64le" or "ppc64el" or "s390x" => :other
  "mips64" or "mips64el" or "mips64le" or "armel" => :other
  else                                         => none
}

pub fn is_machine_word(word: Str) -> Bool {
  usual_system(word) is not none or usual_processor(word) is not none
}

// Where a word for a stage counts. Each has all the places of those before it.
// - `by_number`: in the Release mark, or just after a dotted number, as the "b" of 3.0b2 is.
// - `as_folder`: also as a folder's name. Elsewhere it may be a product's, as in SDL2-devel.
// - `anywhere`: anywhere in the path. The author can switch it off outside the Release mark, as for
//   the "dev" of Dev-Cpp.
// - `always`: anywhere in the path, whatever the author says.
type Reach = by_number | as_folder | anywhere | always

table stage_word(word: Str) -> (Reach, Stage)? {
  "nightly"                                 => (:always, :development)
  "alpha"                                   => (:always, :alpha)
  "beta"                                    => (:always, :beta)
  "prerelease"                              => (:always, :preview)
  "rc"                                      => (:always, :candidate)
  "snapshot" or "snapshots" or "daily" or "dailies" => (:anywhere, :development)
  "nightlies" or "weekly" or "weeklies"     => (:anywhere, :development)
  "dev" or "canary" or "unstable" or "experimental" => (:anywhere, :development)
  "内测" or "内测版"                        => (:anywhere, :alpha)
  "test" or "testing" or "测试" or "测试版" => (:anywhere, :beta)
  "pre" or "prereleases" or "preview" or "预览版" => (:anywhere, :preview)
  "insider" or "insiders" or "ea" or "eap"  => (:anywhere, :preview)
  "next" or "edge" or "trunk" or "staging"  => (:as_folder, :development)
  "devel" or "development"                  => (:as_folder, :development)
  "candidate" or "candidates"               => (:as_folder, :candidate)
  "git" or "svn"                            => (:by_number, :development)
  "a" or "m" or "milestone"                 => (:by_number, :alpha)
  "b"                                       => (:by_number, :beta)
  "cr"                                      => (:by_number, :candidate)
  "lts" or "esr" or "stable" or "final" or "ga" => (:by_number, :stable)
  "release" or "post" or "patch" or "sp" or "p" or "u" => (:by_number, :stable)
  else                                      => none
}

// A word that has one of these inside it counts `anywhere` too. That's for names such as "AppBeta",
// and since Chinese has no spaces.
const telling_parts: List<Text> = [
  "alpha", "beta", "nightly", "snapshot", "preview", "测试", "内测", "公测", "预览", "开发版",
  "体验版", "尝鲜", "候选",
]

pub fn usual_stage(word: Str) -> Stage? { stage_word(word)?.1 }

pub fn always_means_test(word: Str) -> Bool { stage_word(word) is some((:always, _)) }

pub fn is_test_channel(word: Str) -> Bool { stage_word(word) is some((:as_folder, _)) }

// Whether the word marks a test wherever it stands.
pub fn hints_at_test(word: Str) -> Bool {
  counts_anywhere(word)
    or telling_parts.any(part => word.contains(part))
    or latin_inside(word).any(inner => counts_anywhere(inner))
}

fn counts_anywhere(word: Str) -> Bool { stage_word(word) is some((:anywhere | :always, _)) }

// The words that run into Chinese characters or punctuation, as in "rc版" or "（mac）".
pub fn latin_inside(word: Str) -> List<Text> {
  if word.bytes.all(byte => byte < 0x80) { return [] }
  spaced = word.bytes.map(byte => if byte < 0x80 { byte } else { ' ' }).utf8_lossy()
  spaced.words().list().map(inner => inner.text())
}

// The author's own answers, which come before the usual meanings.
pub data Glossary {
  systems: Map<Text, System> = Map(),
  processors: Map<Text, Processor> = Map(),
  stable_words: List<Text> = [],
}

pub Glossary is Json

pub fn Glossary.system(self, word: Str) -> System? {
  if @systems.get(word) is some(system) { system } else { usual_system(word) }
}

pub fn Glossary.processor(self, word: Str) -> Processor? {
  if @processors.get(word) is some(processor) { processor } else { usual_processor(word) }
}

// A word that nobody has vouched for counts as a test, which is the safer mistake.
pub fn Glossary.stage(self, word: Str) -> Stage {
  claim if word is "alpha" | "beta" | "rc" | "nightly" | "prerelease" { result != :stable }
  claim if result == :stable { @stable_words.has(word) or usual_stage(word) == Stage.stable }
  claim if not @stable_words.has(word) and usual_stage(word) is some(usual) { result == usual }

  if @stable_words.has(word) and not always_means_test(word) { return :stable }
  usual_stage(word) else :development
}

// The Release mark is no part of the product's name, so no answer reaches a test word there.
pub fn Glossary.stage_in_mark(self, word: Str) -> Stage {
  claim (result == :stable) == (not hints_at_test(word) and @stage(word) == :stable)

  if hints_at_test(word) { usual_stage(word) else :development } else { @stage(word) }
}
