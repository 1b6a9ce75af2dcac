# Mirror Download Page Builder

This builder is for people who run a download mirror, and want newcomers to find the right file. You paste a listing of one program's folder, and it makes a download page. That page gives each visitor a button with the file for their machine, and has tables of all the other files and releases.

The builder runs in the browser, with no server. It exports one HTML file, in English or Chinese, that loads nothing from anywhere. It's written in Stet, whose pages are experimental, and it has only been tried in Chromium.

## Make your first page

You need Stet, and Node 22.15 or later. Run this command in the project's folder, and open http://127.0.0.1:8080.

    stet run

1. The builder opens on a sample. Press **Start my own**. If you've used it before, press **New** and then **Blank page**.
2. Paste this listing into the big box. For a real mirror, you'd paste what `find .` prints in the program's folder.

   ```
   1.9/app-1.9-windows-x64.exe
   1.9/app-1.9-windows-x86.exe
   1.10/app-1.10-windows-x64.exe
   1.10/app-1.10-windows-x64.exe.sha256
   1.10/app-1.10-macos-arm64.dmg
   1.10/app-1.10-linux-x64.tar.gz
   2.0-rc1/app-2.0-rc1-windows-x64.exe
   ```

3. Press **Suggest patterns**. The builder marks the release, the system and the processor in one name, and reads the other names in the same way. Check those marks, since they're a guess.
4. Open **Details**, and type `https://mirror.example/app/` under **Address of the listed folder**.
5. Open **Every visitor** to see what each machine gets. Then open **Files**, which says that all 7 files are on the page.
6. Press **Export**, and then **Download index.html**. That file is the page to put on your mirror.

The visitors to that page get these buttons.

| Visitor | Button | File |
|-|-|-|
| Windows, Intel or AMD 64-bit | Download 1.10 | `app-1.10-windows-x64.exe` |
| Windows, Intel or AMD 32-bit | Download 1.9 | `app-1.9-windows-x86.exe` |
| A Mac with Apple silicon | Download 1.10 | `app-1.10-macos-arm64.dmg` |
| Linux, Intel or AMD 64-bit | Download 1.10 | `app-1.10-linux-x64.tar.gz` |

The first button leads to `https://mirror.example/app/1.10/app-1.10-windows-x64.exe`, and has a link to its SHA-256 checksum below it. The second has a note that 1.10 has no build for that machine. Any other machine is told that there's no recommended download, and a visitor whose browser hides the processor is asked for it first. Below the button, 1.10 has a table of its own, 2.0-rc1 is under "Test releases", and 1.9 is under "Older releases".

When a release comes out, paste the new listing and export again.

## What is proved, and what is only tested

**The proofs are about each file as the builder has read it, and reading is only tested.** That includes finding the files in the pasted text, cutting up their names, guessing the marks and laying them over names. So a misread name can put a test release, another machine's file or a dead link on a button, with every proof still true. The limits and [known faults](#known-faults) below have such names. Look through **Every visitor** and **Files** before you export.

These rules are proved, for every listing and whatever you mark or choose.

- **Releases sort by their numbers,** so 1.10 follows 1.9. Each understood file is in a release, and no other is. The order of two tests or two builds with the same numbers, such as `rc1` and `rc2`, is only tested.
- **A test release is never the default, and its files are never on a button.** There's a default whenever a release is stable. It's proved that a file is a test if its path has a word such as `beta` or `rc`, which have no switch, or if its Release mark has a word that's neither known nor said to be stable. Which other words mean a test is only tested.
- **The default is the release that you asked for,** if that's listed and stable. While it follows a series, it's in that series, or else Details and Export are given the true reason why not. Showing that reason is only tested, as are keeping the series when a listing is pasted and falling back from a hold that has gone.
- **A package's revision alone makes no release newer,** and leaving it out never makes a test stable. Finding the revision, offering the higher one and holding at one are only tested.
- **A button never offers a file for the wrong machine,** or one whose ending needs another system. A file's machine is the one that its marks and your answers give, unless its name contradicts that. What each usual word means, which files an answer reaches, and the script that recognizes a visitor are only tested.
- **A visitor whose machine is known gets the newest stable release that has a file to offer them,** from the default down. One whose processor is hidden is only asked for it if some answer leads to a file. That they're asked whenever it would help is only tested.
- **A file that's known for a checksum or a signature is never a download,** and a visitor is only offered files that have an ending that buttons offer, or none. Which names are a checksum's, and which endings are offered, are only tested.
- **A Tables only choice keeps its files from being offered, and a Prefer only changes their order.** Those are the two kinds of [button choice](#button-choices). Matching a choice's text is proved too, once the listed folder has been cut off the path. That cut, the usual order, and what the builder says about choices are only tested.
- **Every file that's found is either linked on the page or reported as unplaced,** and never both. Some machine is shown each link. A new project's blocks link every understood file, with its checksums. That no file is wrongly skipped, and that a visitor can pick each machine and open each fold, are only tested.
- **A link is the folder's address followed by its file's path,** encoded so that it decodes to that path. A folder is only taken for the listed one if it holds every entry, and the page never links a path that wasn't listed or is known to be unlinkable. Spotting that folder or a damaged name, checking the address, and pasted links that start with `/` or a host are only tested.

On the page, the proofs cover which files are linked, for whom, and which is on the button. All of its words and sizes, the order of its rows, the preview and the HTML are only tested. So are pairing checksums, the setup steps, saving, Undo, and handing each step's result to the next in `state/editor.stet`.

The proofs don't rule out a panic. That a link is safe for a browser to follow isn't proved, but is checked on every call.

## The builder

It has five steps, which you can take in any order.

1. **Listing** takes the pasted text, and shows the lines that it skipped. Those don't count as unplaced.
2. **Names** is where you mark a name's release, system and processor, and any other part that varies, which is its *edition*. A marked name is a *pattern*, which reads all the names like it.
3. **Words** asks what any strange word means, such as `sw_64` or `kylin`.
4. **Blocks** arranges the page's button, table, archive and setup blocks, and has the button choices.
5. **Details** names the page, takes its address, and says how the default release is chosen.

**Preview** shows the page as any one visitor sees it. A visitor's *card* is their button, with the other files for their machine below it. A file is *unplaced* if the page has no link to it, and **Files** says why.

Your work is kept in the browser, and **Save** makes a file to hand to next year's students. All of a project, including its series and choices, is saved, is covered by Undo and counts as work. Even a blank series does. A new listing and Suggest leave the series and the choices alone.

Before **New**, **Open** or **Start my own** replaces a project, the builder asks, unless it's blank or an untouched sample. **Save first** downloads it and then replaces it, and Cancel or Escape changes nothing. Undo brings a replaced project back, but only until the tab is reloaded or closed.

## Listings and links

You can paste the output of `find`, `ls -lR` or `rsync --list-only`, or an index page's text or HTML. `ls` may have English or Chinese dates, a terminal's quotes and the marks of `-F`. One listing is one program. Two programs' releases would be sorted together, so `plugin-9.0.exe` can become the default.

### The listed folder

If a text listing opens by naming a folder that holds all its other entries, as `find /srv/mirror/app` and `ls -lR app` do, that's the listed folder. Blank lines and a trailing slash make no difference, and the Listing step says which folder it took. Paths from `find .`, plain `ls -lR` or rsync are used as they're listed.

Every link, including checksums and a setup step's `{url}`, is the address followed by the file's path below the listed folder. With no address it's that path alone, and a step with `{url}` is left out, since a command needs a whole address. Export shows one file's whole link, and chooses one that doesn't start from the address if there is one. Try that link, since the builder never asks the mirror.

- **Only the first line can name the folder.** Any entry outside it, such as a pasted prompt, an error message or a whole web address, means that none is taken. So does rsync's row for a folder, or an `ls` that leaves out its first heading, as a Mac's does. A path such as `app/1.10/x.exe` then follows the address whole, and its link may be dead. That doesn't stop the export.
- **`find *` in a folder that has only `1.10` looks just like `find 1.10`,** so the address has to be that of `1.10`. `find .` is never mistaken.
- **Marks and test words see the whole path, with the listed folder.** Under `/srv/nightly/app` every release is a test, though `find .` there wouldn't show it. So the folder's own path can change which block has a file, or leave it unplaced, but not where its link leads.

### What can't be linked

These are reported as unplaced, with the first reason that applies. For the first two, list again from inside the folder, as by `find .`.

1. A line that's drawn with the branches of `tree`, in box characters or ASCII. It gets no pattern. The tree's closing count is skipped, and so is its top line if that opens the listing.
2. A path in a text listing that starts with `/`, when there's no listed folder.
3. A name that an index page cut short.
4. An address that a page can't link to, such as one for FTP or a name that isn't UTF-8.

A tree is known only by its branches. `tree -i` draws none, nor does Windows's `tree /f` before the last folder's files, so those pass for plain names. The HTML of `tree -H` has real links, which are followed.

### Symbolic links

A symbolic link, such as `latest -> 1.0` in `ls -lR`, is skipped as a folder if its target, taken from the link's own folder, is a folder in the listing. Any other is a file, even one that leads to a folder outside the listing, or through a second link.

### Pasted HTML

Links in pasted HTML, and whole web addresses in any listing, lead where they would in a browser. But a `?` and what follows are dropped, and a `<base>` tag is ignored. The case of `href`, and spaces around its `=`, don't matter. Text with no `href` at all isn't taken for HTML.

Nothing in a comment is a file, even if the comment spans lines or is never closed. That's the only way of hiding a link that the builder knows. One that's hidden by a style is still a file, and so is a plain `href=` in a script.

## Reading names

A name can't always settle what it means, so these rules are simple, and each has its limits.

### Patterns and editions

A pattern reads its own name just as it's marked. The first pattern that understands a name reads it, even if it's a later pattern's own, so correct or remove the first.

In other names, an edition that was marked without a number never takes one that could start the release. So with `java` marked, `java-2025-03` is release 2025-03. A number could start the release if it opens a word, as in `1.9` or `v2`, and the pattern has only separators between the edition and the release. That of `gtk3` can't, unless the two marks touch, and an edition of just `3d` is a word.

- **`qt-5-2.0` is then edition `qt` of release 5-2.0,** and `qt-5-lite-2.0` needs a pattern of its own. Mark the edition in a name where it has a number.
- **An edition that was marked with a number takes all that it can.** With `cuda-11.8` marked, `cuda-12.1-1.9` is release 1.9, but `cuda-12.1-1.9-3` is release 3. Rub out the Edition mark, and give each edition a pattern.

A saved pattern is cut afresh when its project is opened, and keeps its marks and answers. One that has a mark on a strange ending, as on `.ia64`, goes on reading such endings as part of the name. Marks aren't guessed again, so remove a pattern that was guessed wrongly, and press Suggest.

### Systems and processors

A file's machine is what its marked words mean. Where a pattern has no mark for the system or the processor, your answer on that pattern stands in. A name with no processor isn't taken to run on all of them, so it stays unplaced until you say.

**An answer keeps to files like the one that it was given about.** A word such as `arm`, `苹果` or `飞腾` hints at a machine without settling which, so a path that differs by one needs a pattern and an answer of its own. Likewise `64` alone means Intel's, unless the path hints at another processor, as `winarm64` does. `rules/hints.stet` has these words, and a folder with any other name, such as `handheld/`, takes the pattern's answer.

**A name that contradicts its pattern stays unplaced,** unless a later pattern reads it. That's so if its ending needs another system, or its edition names another machine. It's also so if a folder names another system and none is marked, or any word names another processor and none is marked. A word counts even where it runs into Chinese, as in `Mac版`. Source code is never stopped, and a file for another system is stopped only by its processor, since no button offers those. A marked word outranks a folder, so `android/app-1.0-linux-arm64.zip` is offered to Linux, as an SDK should be.

**A usual word for a processor stays whole before a dot and a digit,** if it begins with a letter. So `arm64.1.95` is `arm64` and release 1.95, and `firefox-64.0` is release 64.0. But `x86-64.0` is `x86-64` and release 0, even if it's release 64.0 for x86, and Tables only has to keep that file off the button. `win64` names a system, so `win64.1.95` is still cut before its 64, and can't be marked.

**`androideabi` counts wherever `android` does.** Suggest marks no system in `armv7-linux-androideabi`, which names two, so it's unplaced until you answer. If you mark just its `linux`, it's Linux's.

### Test words

A test word makes its file's release a test. Most have a switch in Words, with which you can say that they don't. `rules/glossary.stet` lists them.

| Word | Where it counts | What its switch covers |
|-|-|-|
| `alpha`, `beta`, `rc`, `nightly` and `prerelease` | Anywhere in the path, as in `nightly/app-2.0.zip`. | They have none, and always mean a test. |
| `dev`, `preview`, `测试` and the like | Anywhere in the path. | All of the path but the Release mark. |
| `edge`, `next`, `devel` and the like | As a folder, in the Release mark or just after a dotted number. | All of the path. |
| `a`, `b`, `git` and the like | In the Release mark or just after a dotted number, as in `3.14.0a1`. | All of the path. |
| Any unknown word | In the Release mark. | All of the path. |

So with `dev` switched off, `Dev-Cpp-6.3` and a folder called `dev/` are stable, but `Dev-Cpp-7.0-dev` is still a test. With `a` switched off, `1.1.1a` is stable. A word that counts anywhere does so even where it runs into Chinese, as in `RC版`.

**A machine's word, then `a` or `b`, then a number also means a test,** as in `amd64a1/` or `win32b2`, if that's a whole word anywhere in the path. The machine's word is a usual one, or one that you've answered for, and the letter's own switch covers it. `arm64-v8a` and `3f64a1c` aren't such words, nor are `linux64b1` and `amd64-a1`. But a short hash that happens to be `64a1` is one.

**A build with no test word is trusted.** So is a date, and `app-20240115.exe` outranks 2.0. Holding the default is the remedy, and Export doesn't insist on it.

### Endings

An ending may have digits, unless it speaks of a machine or a release, as `.x64`, `.armv6`, `.rc1`, `.v2` and the `.0` of `1.0` do. So a `.tar.bz2` is an archive, and a `.sha384` a checksum. What could be a release's is still an ending if it has at most three characters and follows an ending, as in `.zip.001` and `.so.1`. So is a part's number from `.000` to `.099`, unless it goes on from a number.

A file whose ending buttons don't offer, such as `.qcow2`, stays in the tables. Only a name with no ending is a "Program".

- **A program whose name ends in a strange word with a digit,** such as `.ia64` or `.build5`, is on no button.
- **A file that ends like a release or a machine,** such as `.so.1.2` or `.zip.386`, is still a "Program". So is one with a hyphen there, such as `.sha3-256`. Tables only keeps it off the button.

### Checksums and signatures

These are paired by name, since a listing has no contents. `x.zip.sha256` goes with `x.zip`, and `SHA256SUMS` with the files in its folder. `app-1.0-x64.sha256` goes with `app-1.0-x64.exe` alone, but `app-1.0.sha256` with the whole release. A signature is for one file, unless it signs a checksum file.

## Releases

A release's numbers are those that its mark opens with, and the first that differs decides, by its value. 1.9 is older than 1.9.1, and a test is older than the stable release with the same numbers. 2.1 and 2.1.0 are one release.

### The default release

The default is the newest stable release, unless **Default release** in Details holds it at one release or has it follow a series. Choosing one of those drops the other, and a project that was edited by hand to have both isn't opened. Buttons, setup steps, tables and the archive all work from the default.

**A hold** lasts while any file has the spelling that the release was held by.

**To follow a series,** type its numbers, such as `22` or `3.12`. The default is then its latest stable release, in this listing and every later one. Details and Export name the series and the release that it gives.

A release is in the series if its numbers begin with those, compared by value, and a number that it lacks counts as 0. So 3.12 and 3.12.7 are in `3.12`, but 3.1 and 3.120 aren't. `22.4` is `22.04`, and `3.0` has 3 but not 3.1. Spaces around the text and a leading `v` or `V` don't matter.

A series gives no default if it has no stable release, as `24` hasn't with only 24.0.0-rc1, or if its text isn't numbers with dots between them. The default is then the newest stable release. Details says why, Export warns but still works, and the text is kept for the next listing.

### A package's revision

A `.deb` or `.rpm` whose release is numbers, a hyphen and one more number, such as `3.5-1` or `7-1`, belongs to the release without that revision. It's shown under that name, and shares that release's lists of checksums. So a `.deb` of `3.5-1` is in series `3.5`, and not in `3.5.1`. But if an understood download with another ending has the same release, revision and all, that's a release of its own.

Of two packages whose names differ just in the revision, the button takes the higher, and the tables have both. A hold at `3.5-1` is a hold at 3.5, for as long as 3.5 has a package with a revision and `3.5-1` isn't a release of its own.

- **A release with a word in its mark keeps its revision,** as `2.0-rc1-1` does. So does one with more than a single number after the hyphen, such as `3.5-1.2`.
- **A revision of 32, 64 or 386 looks like a processor,** so such a name has to be marked by hand.
- **A release of its own is newer than the plain one.** So beside an `.exe` of `3.5-1`, a lone `.deb` of `3.5-2` is in 3.5, and counts as older.
- **`2024-01-15` is a date,** but a package's `2024-09` is revision 9 of 2024, unless another download has it too.

## What a visitor gets

A card has all of one release's files that fit the visitor's system and processor, have an ending that buttons offer and aren't kept to the tables. Each comes with its checksums and signatures. The first file is on the button, and the setup steps speak of it. The exported page needs JavaScript for its buttons and setup steps, but its tables work without.

- **The usual order** puts installers before archives, and shorter names before longer ones. Of two editions it takes the first in the alphabet, so `debug` beats `desktop`. Linux distributions aren't told apart, so a `.deb` or an `.rpm` comes after an AppImage or an archive, and says what it is.
- **Emulation isn't a fit.** 64-bit Windows isn't offered a 32-bit build, nor Apple silicon an Intel one. Those are still in the tables.
- **The page asks when it can't tell.** Safari, Firefox and any browser on plain HTTP hide the processor. Their visitors are only offered a file that's for any processor, so they usually answer one question first.
- **A machine that the default has no file for** gets the last stable release before it that has one, with a note that says so. That may be in an older series, but it's never newer than the default.

### Button choices

Button choices overrule the usual order, for every later listing too. Each has a text, is either **Prefer** or **Tables only**, and is for every visitor or for one system's. Drag one by its handle to reorder it, or press Space there and use the arrows. The sample of disk images, under **New**, has one of each kind.

**A choice matches** a file whose path below the listed folder contains its text. The case of A to Z and spaces around the text don't matter, there are no wildcards, and a blank text matches nothing. A match can't start or end between two of the letters A to Z, or between two digits. So `deb` doesn't match `debug`, nor `py31` `py312`, but `pdb` matches `node_pdb.zip`.

**Prefer** reorders a card, and never brings another file onto it. Those that match the first Prefer for that visitor come first, the next Prefer breaks ties, and so on, and the usual order breaks the rest.

**Tables only** keeps the files that it matches off those visitors' cards and out of their setup steps, and beats every Prefer. The files stay in the tables and archive with their checksums, and are unplaced if no block links them. A card is chosen as if they weren't there, though the default release stays the same. So a machine may get an older release or no button, and nobody is asked for their processor on account of such files alone.

**The note about an older release** says that no file of the default is recommended, if that has one for the machine that's kept to the tables. A visitor whose processor is hidden may have any of their system's machines. If such a file is only in a release in between, the note says that the default has no build, and calls the older release the latest with a recommended one.

**To see what they do,** open a choice's count of the understood files that it matches. **Every visitor** names the first of a visitor's Prefers that their button's file matches. **Files** names each choice that keeps a file to the tables. **Export** warns of each Prefer that matches no file on any card that it's for, and still works.

- **A checksum or a signature follows its file,** and isn't matched itself. So Tables only `md5` takes no MD5 link off a card.
- **A choice for one system counts the files that it matches on every system,** but Files names it only for one that's built for that system's visitors.
- **Where pasted links start with `/` or are whole addresses,** the address in Details says how much of them is the listed folder. One that doesn't start from there is matched whole.

## Known faults

These can mislead a visitor, and Export may not warn of them.

### In reading a listing

| What happens | Remedy |
|-|-|
| In an index page's text, a name such as `Paint.NET 5.1.2-x64.exe` is cut in two at its space, so its link is dead. | Paste the page's HTML, or list with `find .`. |
| In an index page's text, a checksum or a `.rar` whose name starts like a heading is skipped. `Total Commander 11.exe.sha256` is one. | Paste the page's HTML, or list with `find .`. |
| Microsoft's IIS server puts each size before its name. In its page's text the two run together, so links are dead. In its HTML, each file has the next one's size. | List with `ls -lR` or `find .`. |
| A link whose address has `href=` inside it, such as `get?href=app-1.0.exe`, is taken for two files, and the second has a dead link. | List with `find .`. |
| Two index pages that are pasted together lose their folders, as `tree -i` does. `find app -type f` leaves an extra `app/` in each path, and `ls -lgo` runs the date into the name. All give dead links. | List with `find .`. |
| A server's footer such as `Apache/2.4.58 (Win64)`, a half-synced file in rsync's `.~tmp~/`, or an empty folder such as `2.0/win-x64` can pass for a release's file. | Delete the line. |

### In reading names and releases

| What happens | Remedy |
|-|-|
| Build 37 of release 21, written `21+37`, is taken for 21.37. So it outranks the later `21.0.5+11`. | Hold the default. |
| Stable words after the same numbers sort by the alphabet. So `2.0-release` outranks its own `2.0-patch1`, and `2.0-stable` outranks `2.0-sp1`. | Hold the default. |
| A word or a system's version after the numbers, as in `2.0-release` or `app_2.0_24.04_amd64.deb`, makes a newer release than 2.0. | Hold the default, though those files stay in a release of their own. |
| Suggest may mark the wrong one of two numbers. It takes `Fedora-Server-40-1.14` for release 1.14, which outranks Fedora 41's `41-1.4`. | Correct the marks. |
| Suggest takes every `.apk` for Android's, so Alpine Linux's packages are offered to phones. | Keep them off the button with Tables only. |
| In one folder, release `1_1_0` also gets the checksum list of `1_0_0`, and `2024-02-01` that of `2024-01-02`, since the order of the numbers is ignored. | Delete the line, or give each release a folder. |
| A signature that's named without its file's ending, such as `app-1.0-x64.asc`, goes to both the `.exe` and the `.zip` of that name. | Delete the line, or give the signature its file's whole name. |

### On the page

| What happens | Remedy |
|-|-|
| A `.patch`, or a library's `.a`, is offered as a "Program". | Keep it off the button with Tables only. |
| A package of documents for any processor, such as `app-doc_2.0-1_all.deb`, is the button for Linux visitors who have no other file or whose processor is hidden. | Keep it off the button with Tables only. |
| If the default has only a file that buttons don't offer, such as a `.rar` or a `.qcow2`, the note says that it has no build for that machine. | A Tables only for that ending corrects the note. |
| Files with the same name in different folders, such as one for each language, have rows that read alike. | There's none, though a Prefer chooses the button's. |
| In a setup step, a shell's own `${release}` is filled in. | Write `$release`. |
| In a setup step, `"{file}"` gets a second pair of quotes if the name has a space. | Write a bare `{file}`. |
| `curl -O {url}` may save under another name than `{file}`, as when a `+` becomes `%2B`. | Write `curl -o {file} {url}`. |
| A setup step with `{verify}` is dropped, with all its other commands, if the file has no checksum of a known kind. | Give `{verify}` a step of its own. |
| A hold whose release has left the listing falls back to the newest stable one. A series can leave a machine with a very old release, or none. | Read Details and Every visitor after each new listing. |

## Working on it

    stet run --watch                    # serves it, and rebuilds after each change
    stet prove --thorough
    stet test --thorough --scripts      # needs Chromium
    stet release                        # writes the site to site/dist

The code is in site/src.

- **`rules/`** reads the listing and chooses the files. Start at `listing.stet`, which finds the entries, and `survey.stet`, which leads from those to the releases.
- **`output/`** makes the page. That's one tree, in `node.stet`, which the preview draws, the export writes and the report reads.
- **`state/`** holds the project, with the changes to its patterns, blocks and choices, and **`views/`** is the builder's own screen.
- **`saved_projects/`** has projects as earlier versions saved them, which have to go on opening.

`output/promises.stet` states what holds of every page. `rules/meaning.stet` and `output/contents.stet` define what the claims mean by a name's reading and a block's links. `output/made_up_choices.tests` is a slow model of the button choices, with which every card is compared. All of those are kept apart from the code that they judge.

A file of tests is named for its subject. So `endings.tests` in `rules/` tests the rule for endings, in `output/` what they do to the page, and in `views/` what the author sees. `rules/tools.tests` imitates the tools that print listings, and `app.tests` follows the example above. The scripts in test/ export from the built site, visit the result as 31 different browsers, and run a listing of 10,000 files.

These parts of Stet might have fitted, and were left out:

- extra/data_table draws the builder's tables, but not the download page's, which have to be plain HTML in the export.
- code_view's `CodeField` takes Tab and Enter for indenting, and a listing isn't code, so that's a plain text area.
- tree_view would show the listing by folder, but the report has to put the unplaced files first, and be searched.
- combobox is for picking by typing, and the lists here are short enough for a `<select>`.
