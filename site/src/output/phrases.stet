// All that the download page says, in each of its languages.
import ../rules/checksums { Check }
import ../rules/machine { Processor, System }
import ../rules/project { Language }

pub type Phrase =
  | downloads
  | all_files(Text)
  | test_releases
  | newer_releases
  | test_warning
  | test_badge
  | older_releases
  | file_count(Int)
  | machine
  | file
  | size
  | verify

pub fn say(language: Language, phrase: Phrase) -> Text {
  pick(language, match phrase {
    :downloads => ("Downloads", "下载")
    :all_files(release) => ("All files for {release}", "{release} 的全部文件")
    :test_releases => ("Test releases", "测试版本")
    :newer_releases => ("Newer releases", "较新的版本")
    :test_warning => (
      "Test releases are unfinished. Don't rely on one for work that matters.",
      "测试版本尚未完成，请勿用于重要工作。",
    )
    :test_badge => ("Test", "测试版")
    :older_releases => ("Older releases", "历史版本")
    :file_count(count) => (count.with_noun("file", "files"), "{count} 个文件")
    :machine => ("Machine", "适用设备")
    :file => ("File", "文件")
    :size => ("Size", "大小")
    :verify => ("Verify", "校验")
  })
}

pub fn system_name(language: Language, system: System) -> Text {
  pick(language, match system {
    :harmony => (system.label, "鸿蒙")
    :any_computer => (system.label, "任何电脑")
    :other => (system.label, "其他系统")
    :source => (system.label, "源代码")
    :windows | :macos | :linux | :android | :ios => (system.label, system.label)
  })
}

// A Mac's owner knows its processor by Apple's name for it.
pub fn processor_name(language: Language, system: System, processor: Processor) -> Text {
  pick(language, match processor {
    :x64 if system == :macos => ("Intel", "Intel 芯片")
    :arm64 if system == :macos => ("Apple silicon", "Apple 芯片")
    :x64 => (processor.label, "Intel / AMD 64 位")
    :x86 => (processor.label, "Intel / AMD 32 位")
    :arm64 => (processor.label, "ARM 64 位")
    :arm32 => (processor.label, "ARM 32 位")
    :loong64 => (processor.label, "龙芯 LoongArch")
    :riscv64 => (processor.label, processor.label)
    :universal => (processor.label, "通用")
    :other => (processor.label, "其他处理器")
  })
}

pub fn check_name(language: Language, check: Check) -> Text {
  pick(language, match check.method {
    :signature if check.is_shared => ("List's signature", "列表签名")
    :signature => ("Signature", "签名")
    :checksum => ("Checksum list", "校验和列表")
    _ if check.is_shared => ("{check.method.label} list", "{check.method.label} 列表")
    else => (check.method.label, check.method.label)
  })
}

fn pick(language: Language, take both: (Text, Text)) -> Text {
  match language {
    :english => both.0
    :chinese => both.1
  }
}
