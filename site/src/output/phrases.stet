// All that the download page says, in each of its languages.
import ../rules/advice { Withheld }
import ../rules/checksums { Check }
import ../rules/formats { Format }
import ../rules/machine { Machine, Processor, System }
import ../rules/project { Language }

pub type Phrase =
  | downloads
  | all_files(Text)
  | test_releases
  | newer_releases
  | test_warning
  | test_badge
  | older_releases
  | other_files
  | file_count(Int)
  | machine
  | file
  | size
  | verify
  | your_machine(Text)
  | download(Text)
  | fell_back(missing: Text, found: Text, withheld: Withheld)
  | also_here
  | which_system
  | which_processor
  | finding_processor(System)
  | no_build
  | no_stable_release
  | change_machine
  | needs_script
  | setting_up(System?)

pub fn say(language: Language, phrase: Phrase) -> Text {
  pick(language, match phrase {
    :downloads => ("Downloads", "下载")
    :all_files(release) => ("All files for {release}", "{release} 的全部文件")
    :test_releases => ("Test releases", "测试版本")
    :newer_releases => ("Newer releases", "较新的版本")
    :test_warning => (
      "Test releases are unfinished. Don't rely on one for work that matters.",
      "测试版本尚未完成，请勿用于重要工作。",
    )
    :test_badge => ("Test", "测试版")
    :older_releases => ("Older releases", "历史版本")
    :other_files => ("Other files", "其他文件")
    :file_count(count) => (count.with_noun("file", "files"), "{count} 个文件")
    :machine => ("Machine", "适用设备")
    :file => ("File", "文件")
    :size => ("Size", "大小")
    :verify => ("Verify", "校验")
    :your_machine(name) => ("For {name}", "适用于 {name}")
    :download(what) => ("Download {what}", "下载 {what}")
    :fell_back(missing, found, :nowhere) => (
      "{missing} has no build for this machine. {found} is the latest stable release before it that has one.",
      "{missing} 没有适用于此设备的文件，此前最近的可用稳定版是 {found}。",
    )
    :fell_back(missing, found, :in_default) => (
      "No file of {missing} is recommended for this machine. {found} is the latest stable release before it that has a recommended one.",
      "{missing} 没有推荐用于此设备的文件，此前最近一个有推荐文件的稳定版是 {found}。",
    )
    :fell_back(missing, found, :in_between) => (
      "{missing} has no build for this machine. {found} is the latest stable release before it that has a recommended one.",
      "{missing} 没有适用于此设备的文件，此前最近一个有推荐文件的稳定版是 {found}。",
    )
    :also_here => ("Also for this machine", "同样适用于此设备")
    :which_system => ("Which system are you on?", "你使用的是哪种系统？")
    :which_processor => ("Which processor does it have?", "你的设备使用哪种处理器？")
    :finding_processor(:windows) => (
      "Open Settings, then System, then About, and read “System type”.",
      "打开“设置 > 系统 > 系统信息”，查看“系统类型”。",
    )
    :finding_processor(:macos) => (
      "Open the Apple menu, then About This Mac. A chip such as M1 is Apple silicon.",
      "打开苹果菜单中的“关于本机”。M1 等即为 Apple 芯片。",
    )
    :finding_processor(:linux) => (
      "Run uname -m in a terminal. x86_64 is Intel / AMD 64-bit, and aarch64 is ARM 64-bit.",
      "在终端运行 uname -m。x86_64 为 Intel / AMD 64 位，aarch64 为 ARM 64 位。",
    )
    :finding_processor(_) =>
      ("Nearly every recent phone is ARM 64-bit.", "近年的手机几乎都是 ARM 64 位。")
    :no_build =>
      ("There's no recommended download for this machine.", "暂无适用于此设备的推荐下载。")
    :no_stable_release => ("There's no stable release yet.", "目前还没有稳定版。")
    :setting_up(none) => ("Getting started", "安装步骤")
    :setting_up(some(system)) => ("Getting started on {system.label}", "在 {system.label} 上安装")
    :needs_script => (
      "Turn on JavaScript to be shown the right file for your machine.",
      "启用 JavaScript 后，本页可为你的设备推荐合适的文件。",
    )
    :change_machine => ("Downloading for another machine?", "要为其他设备下载？")
  })
}

pub fn system_name(language: Language, system: System) -> Text {
  pick(language, match system {
    :harmony => (system.label, "鸿蒙")
    :any_computer => (system.label, "任何电脑")
    :other => (system.label, "其他系统")
    :source => (system.label, "源代码")
    :windows | :macos | :linux | :android | :ios => (system.label, system.label)
  })
}

// A Mac's owner knows its processor by Apple's name for it.
pub fn processor_name(language: Language, system: System, processor: Processor) -> Text {
  pick(language, match processor {
    :x64 if system == :macos => ("Intel", "Intel 芯片")
    :arm64 if system == :macos => ("Apple silicon", "Apple 芯片")
    :x64 => (processor.label, "Intel / AMD 64 位")
    :x86 => (processor.label, "Intel / AMD 32 位")
    :arm64 => (processor.label, "ARM 64 位")
    :arm32 => (processor.label, "ARM 32 位")
    :loong64 => (processor.label, "龙芯 LoongArch")
    :riscv64 => (processor.label, processor.label)
    :universal => (processor.label, "通用")
    :other => (processor.label, "其他处理器")
  })
}

pub fn machine_name(language: Language, machine: Machine) -> Text {
  system = machine.system else return pick(language, ("Unknown machine", "未知设备"))
  processor = machine.processor else return system_name(language, system)
  "{system_name(language, system)} · {processor_name(language, system, processor)}"
}

pub fn format_name(language: Language, format: Format) -> Text {
  pick(language, match format {
    :installer => ("Installer", "安装程序")
    :app => ("App", "应用")
    :disk_image => ("Disk image", "磁盘镜像")
    :script => ("Install script", "安装脚本")
    :archive => ("Archive to unpack", "压缩包")
    :debian => ("Debian or Ubuntu package", "Debian / Ubuntu 软件包")
    :red_hat => ("RPM package", "RPM 软件包")
    :program => ("Program", "可执行文件")
    :unknown => ("File", "文件")
  })
}

pub fn check_name(language: Language, check: Check) -> Text {
  pick(language, match check.method {
    :signature if check.is_shared => ("List's signature", "列表签名")
    :signature => ("Signature", "签名")
    :checksum => ("Checksum list", "校验和列表")
    _ if check.is_shared => ("{check.method.label} list", "{check.method.label} 列表")
    else => (check.method.label, check.method.label)
  })
}

fn pick(language: Language, take both: (Text, Text)) -> Text {
  match language {
    :english => both.0
    :chinese => both.1
  }
}
