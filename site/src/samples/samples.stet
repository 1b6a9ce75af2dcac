// Two finished projects to learn from. The programs and their mirror are made up.
import ../rules/choices { Choice }
import ../rules/guess { guess_pattern }
import ../rules/pattern { Pattern }
import ../rules/project { Block, Project, Setup }

pub const mirror_address = "https://mirrors.qinghe.example"

const inkstone_listing: Str = embed "inkstone.txt"
const qinghe_listing: Str = embed "qinghe.txt"

// It leaves two files unplaced, to show how those are reported and mended.
pub fn desktop_app() -> Project {
  on_windows = """
    Check that the download is whole. This should print the same code as its checksum file has.
    $ \{verify}
    Open \{file}, and follow the installer.
    """
  on_mac = """
    Open \{file} from your Downloads folder.
    Drag Inkstone into Applications.
    """
  Project {
    title: "Inkstone",
    tagline: "A quiet editor for theses, lab reports and lecture notes.",
    mirror: "Qinghe University Open Source Mirror",
    address: "{mirror_address}/inkstone/",
    listing: inkstone_listing,
    patterns: [
      guess_pattern(1, "inkstone-2.10.0-windows-x64.exe"),
      guess_pattern(2, "inkstone_2.10.0_amd64.deb"),
      guess_pattern(3, "inkstone-2.10.0.tar.gz"),
    ],
    blocks: [
      Block { id: 1, content: :button },
      Block { id: 2, content: :setup(Setup { audience: :windows, steps: on_windows }) },
      Block { id: 3, content: :setup(Setup { audience: :macos, steps: on_mac }) },
      Block { id: 4, content: :file_table(:default) },
      Block { id: 5, content: :file_table(:newer) },
      Block { id: 6, content: :archive(true) },
    ],
  }
}

// Without its choices, a newcomer would get the base image, with the debug one below it.
pub fn disk_images() -> Project {
  steps = """
    校验下载的镜像，结果应与 SHA256SUMS 中的对应行一致。
    $ \{verify}
    将 \{file} 写入容量不小于 8 GB 的 U 盘。
    从 U 盘启动电脑，按提示安装清河 Linux \{release}。
    """
  Project {
    title: "清河 Linux",
    tagline: "为校园机房和个人电脑准备的发行版。",
    mirror: "清河大学开源软件镜像站",
    address: "{mirror_address}/qinghe-linux/",
    language: :chinese,
    accent: :jade,
    listing: qinghe_listing,
    patterns: [with_edition(guess_pattern(1, "qinghe-26.03-desktop-x86_64.iso"), "desktop")],
    blocks: [
      Block { id: 1, content: :button },
      Block { id: 2, content: :setup(Setup { steps }) },
      Block { id: 3, content: :file_table(:default) },
      Block { id: 4, content: :file_table(:newer) },
      Block { id: 5, content: :archive(true) },
    ],
    choices: [
      Choice { id: 1, effect: :prefer, text: "desktop" },
      Choice { id: 2, effect: :tables_only, text: "debug" },
    ],
  }
}

fn with_edition(take pattern: Pattern, word: Str) -> Pattern {
  at = pattern.pieces.find_where(piece => piece.text == word) else panic("the example has {word}")
  pattern.toggle(at, :edition)
  pattern
}
