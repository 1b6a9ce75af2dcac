// Made-up releases, whose order and machines are written down here and not worked out by the rules.
import ../rules/machine { Machine }

// From the oldest to the newest.
pub table Number | text: Str {
  one_two        | "1.2"
  one_nine       | "1.9"
  one_ten        | "1.10"
  one_ten_one    | "1.10.1"
  nine           | "9.0"
  ten            | "10.0"
}

// What an author might type as a series, and the numbers that are in it.
pub table Followed | text: Str | members: Str {
  one              | "1"       | "1.2 1.9 1.10 1.10.1"
  one_one          | "1.1"     | ""
  one_nine         | " V1.09 " | "1.9"
  one_ten          | "1.10"    | "1.10 1.10.1"
  one_ten_zero     | "1.10.0"  | "1.10"
  nine             | "9.0.0"   | "9.0"
  unfinished       | "1."      | ""
  blank            | ""        | ""
}

pub type Pin = hold(Number) | series(Followed)

pub fn Pin.allows(self, number: Number) -> Bool {
  match self {
    :hold(held) => number == held
    :series(series) => series.members.words().any(member => member == number.text)
  }
}

pub table Trial | folder: Str | suffix: Str {
  candidate     | ""          | "-RC1"
  beta          | ""          | "-beta.2"
  short_alpha   | ""          | "a3"
  nightly       | "nightly/"  | ""
  chinese       | "RC版/"     | ""
}

// The last two can't be placed: one's ending contradicts its name, and one has a strange word.
pub table Platform | text: Str                  | runs_on: Str {
  windows          | "windows-x64.exe"          | "windows_x64"
  windows_zip      | "Win-AMD64.zip"            | "windows_x64"
  windows_arm      | "win-arm64.msi"            | "windows_arm64"
  windows_old      | "win32-ia32.zip"           | "windows_x86"
  mac              | "macos-universal.dmg"      | "macos_arm64 macos_x64 macos"
  mac_intel        | "darwin-x86_64.tar.gz"     | "macos_x64"
  mac_arm          | "osx-aarch64.pkg"          | "macos_arm64"
  linux            | "linux-x86_64.AppImage"    | "linux_x64"
  linux_arm        | "linux-armhf.deb"          | "linux_arm32"
  linux_old        | "linux-i686.rpm"           | "linux_x86"
  loongson         | "linux-loongarch64.tar.xz" | "linux_loong64"
  android          | "android-universal.apk"    | "android_arm64 android_arm32 android"
  android_arm      | "android-arm64-v8a.apk"    | "android_arm64"
  iphone           | "ios-arm64.ipa"            | "ios"
  harmony          | "harmonyos-arm64.hap"      | "harmony"
  bsd              | "freebsd-amd64.tar.gz"     | ""
  mainframe        | "linux-s390x.tar.gz"       | ""
  symbols          | "windows-x64.pdb"          | ""
  contradicted     | "linux-x64.EXE"            | ""
  strange          | "kylin-x64.deb"            | ""
}

pub data Build { number: Number, trial: Trial?, platform: Platform }

pub fn Build.path(self) -> Text {
  release = "{@number.text}{@trial?.suffix else ""}"
  "{@trial?.folder else ""}{release}/app-{release}-{@platform.text}"
}

pub fn Build.can_be_placed(self) -> Bool { @platform is not (:contradicted | :strange) }

pub fn Build.runs_on(self, visitor: Machine) -> Bool {
  @platform.runs_on.words().any(name => name == visitor.name)
}
