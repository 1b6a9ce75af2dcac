# Mirror Download Page Builder

Turns a mirror's directory listing into a download page on which a newcomer finds the right file. It runs in the browser with no server, and exports one HTML file, in English or Chinese, that loads nothing from anywhere. It's written in Stet, whose pages are experimental, and has only been tried in Chromium.

## Using it

It opens on a sample. Press **Start my own**, and go through the steps.

1. **Listing.** Paste the output of `find`, `ls -lR` or `rsync --list-only`, or an index page's text or HTML. `ls` may have English or Chinese dates, a terminal's quotes and the marks of `-F`.
2. **Names.** Mark the release, system and processor in one name, and it reads all the names like it. **Suggest patterns** guesses the marks. Check them, since a guess can be wrong.
3. **Words.** Say what any strange word means, such as `sw_64` or `kylin`.
4. **Blocks.** Arrange button, table, archive and setup blocks. Below them, **Button choices** settle which file a button offers.
5. **Details.** Name the page, give the address of the listed folder, and say how the default release is chosen.

**Preview** has the visitor switch, **Every visitor** lists all the recommendations at once, and **Files** says what became of each file. Then press **Export**. Work is kept in the browser, and **Save** makes a file to hand to next year's students. When a release comes out, paste the new listing and export again.

Before **New**, **Open** or **Start my own** replaces a project, the builder asks, unless it's blank or an untouched sample. **Save first** downloads it and then replaces it, and Cancel or Escape changes nothing. Undo brings a replaced project back, but only until the tab is reloaded or closed.

## Where links lead

If a text listing opens by naming a folder that holds all its other entries, as `find /srv/mirror/app` and `ls -lR app` do, that's the listed folder. Blank lines and a trailing slash make no difference, and the Listing step says which folder it took. Every link, including checksums and a setup step's `{url}`, is the address followed by the file's path below that folder. With no address it's that path alone, and a step with `{url}` is left out, since a command needs a whole address.

If a text listing's paths start with `/` and no such line opens it, no block links those files. They're reported as unplaced, with advice to list again from inside the folder, as by `find .`.

A line that's drawn with the branches of `tree`, in box characters or ASCII, is never linked, and gets no pattern. It's reported as unplaced, with the same advice. The tree's closing count is skipped, and so is its top line if that opens the listing.

A symbolic link, such as `latest -> 1.0` in `ls -lR`, is skipped as a folder if its target, taken from the link's own folder, is a folder in the listing. Any other is a file, even one that leads to a folder outside the listing, or through a second link.

Paths from `find .`, plain `ls -lR` or rsync follow the address as they're listed. Links in pasted HTML and whole web addresses lead where they would in a browser, except that a `?` and what follows are dropped, and a `<base>` tag is ignored. One that can't be linked, such as an FTP address or a name that isn't UTF-8, is reported. Nothing in an HTML comment is a file, even if the comment spans lines or is never closed. The case of `href`, and spaces around its `=`, don't matter. Export shows one file's whole link, choosing one that doesn't start from the address if there is one. Try it, since the builder never asks the mirror.

The rule has these limits:

- **Only the first line can name the folder.** Any entry outside it, such as a pasted prompt, an error message or a whole web address, means that none is taken. So does rsync's row for a folder, or an `ls` that leaves out its first heading, as a Mac's does. A path such as `app/1.10/x.exe` then follows the address whole, and its link may be dead. That doesn't stop the export.
- **`find *` in a folder that has only `1.10` looks just like `find 1.10`,** so the address has to be that of `1.10`. `find .` is never mistaken.
- **A tree is known only by its branches.** `tree -i` draws none, nor does Windows's `tree /f` before the last folder's files, so those pass for plain names. The HTML of `tree -H` has real links, which are followed.
- **A comment is the only way of hiding a link that's known.** One that's hidden by a style is still a file, and so is a plain `href=` in a script. Text with no `href` at all isn't taken for HTML.
- **Marks and test words see the whole path.** Under `/srv/nightly/app` every release is a test, though `find .` there wouldn't show it. So a release, a machine or a test word in the folder's own path can change which block has a file, or leave it unplaced, but not where its link leads.

## How a name is read

A name can't always settle what it means, so these rules are simple, and each has its limits.

**A machine's word, then `a` or `b`, then a number means a test,** as in `amd64a1/` or `win32b2`, if that's a whole word anywhere in the path. The machine's word is a usual one, or one that you've answered for. The letter has the same switch in Words as it has in `3.14.0a1`. `arm64-v8a` and `3f64a1c` aren't such words, nor are `linux64b1` and `amd64-a1`. But a short hash that happens to be `64a1` is one.

**A pattern reads its own name just as it's marked.** In other names, an edition that was marked without a number never takes one that could start the release. So with `java` marked, `java-2025-03` is release 2025-03. A number could start the release if it opens a word, as in `1.9` or `v2`, and the pattern has only separators between the edition and the release. That of `gtk3` can't, unless the two marks touch, and an edition of just `3d` is a word.

- **`qt-5-2.0` is then edition `qt` of release 5-2.0,** and `qt-5-lite-2.0` needs a pattern of its own. Mark the edition in a name where it has a number.
- **An edition that was marked with a number takes all that it can.** With `cuda-11.8` marked, `cuda-12.1-1.9` is release 1.9, but `cuda-12.1-1.9-3` is release 3. Rub out the Edition mark, and give each edition a pattern.
- **The first pattern that understands a name reads it,** even if it's a later pattern's own. Correct or remove the first.

**An ending may have digits, unless it speaks of a machine or a release,** as `.x64`, `.armv6`, `.rc1`, `.v2` and the `.0` of `1.0` do. So a `.tar.bz2` is an archive, and a `.sha384` a checksum. One that buttons don't offer, such as `.qcow2`, stays in the tables, and only a name with no ending is a "Program". What could be a release's is still an ending if it has at most three characters and follows an ending, as in `.zip.001` and `.so.1`. So is a part's number from `.000` to `.099`, unless it goes on from a number.

- **A program whose name ends in a strange word with a digit,** such as `.ia64` or `.build5`, is on no button.
- **A file that ends like a release or a machine,** such as `.so.1.2` or `.zip.386`, is still a "Program". So is one with a hyphen there, such as `.sha3-256`. Tables only keeps it off the button.

**A usual word for a processor stays whole before a dot and a digit,** if it begins with a letter. So `arm64.1.95` is `arm64` and release 1.95, and `firefox-64.0` is release 64.0. But `x86-64.0` is `x86-64` and release 0, even if it's release 64.0 for x86, and Tables only has to keep that file off the button. `win64` names a system, so `win64.1.95` is still cut before its 64, and can't be marked.

**`androideabi` counts wherever `android` does.** Suggest marks no system in `armv7-linux-androideabi`, which names two, so it's unplaced until you answer. If you mark just its `linux`, it's Linux's.

**A saved pattern is cut afresh when its project is opened,** and keeps its marks and answers. One that has a mark on a strange ending, as on `.ia64`, goes on reading such endings as part of the name. Marks aren't guessed again, so remove a pattern that was guessed wrongly, and press Suggest.

## Following a series

The default is the newest stable release, unless **Default release** in Details holds it at one release or has it **follow a series**. Type the series' numbers, such as `22` or `3.12`, and the default is its latest stable release, in this listing and every later one. Buttons, setup steps, tables and the archive work from that default as they do from a held one. Details and Export name the series and the release that it gives.

**A release is in the series** if its numbers begin with those, compared by value, and a number that it lacks counts as 0. So 3.12 and 3.12.7 are in `3.12`, but 3.1 and 3.120 aren't. `22.4` is `22.04`, and `3.0` has 3 but not 3.1. Spaces around the text and a leading `v` or `V` don't matter.

**If the series has no stable release,** or the text isn't numbers with dots between them, the default is the newest stable release, as with no hold. Details says why, and Export warns but still works. The text is kept for the next listing.

A project follows a series, has a hold or does neither, and choosing one drops the other. The series is saved with the project, is covered by Undo, and counts as work when it's about to be replaced, even while it's blank. A new listing and Suggest leave it alone.

The rule has these limits:

- **A test release is still never the default.** So `24` gives none while it has only 24.0.0-rc1.
- **A machine that the default has no file for may get a release of an older series,** with the usual note, but never one that's newer than the default.
- **A package's revision isn't one of a release's numbers,** so a `.deb` of `3.5-1` is in `3.5`, and not in `3.5.1`.
- **A project that was edited by hand to have both a hold and a series isn't opened.**

## A package's revision

A `.deb` or `.rpm` whose release is numbers, a hyphen and one more number, such as `3.5-1` or `7-1`, belongs to the release without that revision. It's shown under that name, and shares that release's lists of checksums. But if an understood download with another ending has the same release, revision and all, that's a release of its own.

Of two packages whose names differ just in the revision, the button takes the higher, and the tables have both. A hold at `3.5-1` is a hold at 3.5, for as long as 3.5 has a package with a revision and `3.5-1` isn't a release of its own.

The rule has these limits:

- **A release with a word in its mark keeps its revision,** as `2.0-rc1-1` does. So does one with more than a single number after the hyphen, such as `3.5-1.2`.
- **A revision of 32, 64 or 386 looks like a processor,** so such a name has to be marked by hand.
- **A release of its own is newer than the plain one.** So beside an `.exe` of `3.5-1`, a lone `.deb` of `3.5-2` is in 3.5, and counts as older.
- **`2024-01-15` is a date,** but a package's `2024-09` is revision 9 of 2024, unless another download has it too.

## Button choices

When several files fit a machine, the usual order puts installers before archives, and shorter names before longer ones. A project's button choices overrule that, for every later listing too. Each has a text, is either **Prefer** or **Tables only**, and is for every visitor or for one system's. Drag one by its handle to reorder it, or press Space there and use the arrows.

**A choice matches** a file whose path below the listed folder contains its text. The case of A to Z and spaces around the text don't matter, there are no wildcards, and a blank text matches nothing. A match can't start or end between two of the letters A to Z, or between two digits. So `deb` doesn't match `debug`, nor `py31` `py312`, but `pdb` matches `node_pdb.zip`.

**Prefer** only reorders the files on a visitor's card. Those that match the first Prefer for that visitor come first, the next Prefer breaks ties, and so on, and the usual order breaks the rest. The first file is on the button, and the setup steps speak of it. A Prefer never brings in a file of another release or machine, or one with an ending that buttons don't offer.

**Tables only** keeps the files that it matches off those visitors' cards and out of their setup steps, and beats every Prefer. The files stay in the tables and archive with their checksums, and are unplaced if no block links them. A card is chosen as if they weren't there, though the default release stays the same. So a machine may get an older release or no button, and nobody is asked for their processor on account of such files alone.

**The note about an older release** says that no file of the default is recommended, if that has one for the machine that's kept to the tables. A visitor whose processor is hidden may have any of their system's machines. If such a file is only in a release in between, the note says that the default has no build, and calls the older release the latest with a recommended one.

**To see what they do,** open a choice's count of the understood files that it matches. **Every visitor** names the first of a visitor's Prefers that their button's file matches. **Files** names each choice that keeps a file to the tables. **Export** warns of each Prefer that matches no file on any card that it's for, and still works.

Choices are saved with the project, are covered by Undo, and count as work when it's about to be replaced. A new listing and Suggest leave them alone. The sample of disk images, under **New**, has one of each kind.

The rules have these limits:

- **A checksum or a signature follows its file,** and isn't matched itself. So Tables only `md5` takes no MD5 link off a card.
- **A choice for one system counts the files that it matches on every system,** but Files names it only for one that's built for that system's visitors.
- **Where pasted links start with `/` or are whole addresses,** the address in Details says how much of them is the listed folder. One that doesn't start from there is matched whole.

## The rules that it keeps

**The proofs are about each file as the builder has read it.** Reading is only tested: finding the files in the pasted text, cutting a name into its words and its ending, guessing the marks, and laying them over names, a pattern's own among them. So a name that's misread can put a test release, another machine's file or a dead link on a button, with every proof still true. The limits above and the known faults below have such names. Look through **Every visitor** and **Files** before you export.

| Rule | Proved | Only tested |
|-|-|-|
| Releases sort by their numbers. | A release's numbers are those that its mark opens with, less a package's revision. The first number that differs decides, by its value. 1.9 is older than 1.9.1, and a test is older than the stable release with the same numbers. Each understood file is in a release, and no other is. | The order of releases with the same numbers, such as `rc1` and `rc2`, or builds `-380` and `-394`. |
| A package's revision alone makes no release newer. | Once its revision has been found, a `.deb` or `.rpm` is in the release without it, unless an understood download with another ending has that revision too. No other file changes release. Leaving out a revision never makes a test stable, and a stable release keeps the numbers before the hyphen. | Finding each revision, that the button takes the higher one, and that a hold at a revision follows its package. |
| A test release is never the default. | The default is stable, and there is one if any release is stable. It's the held release if that's listed and stable, or the newest stable one in the series that's followed. With no hold, and no series that gives one, it's the newest stable release. No file of a test release is on a button. A file is a test if `alpha`, `beta`, `rc`, `nightly` or `prerelease` is a word of its path, whatever you answer. So is one whose Release mark has a word that always hints at a test, or that's neither known nor said to be stable. | Which other words mean a test, such as `dev`, `preview` and the `a` of `3.14.0a1` or `amd64a1`. Going back to the newest stable release when a held one has gone. |
| While the default follows a series, it's a release of that series, or Export warns. | Which texts are a series, and which releases are in one, are as set out above. Details and Export are told that all is well only if the default is in the series. Otherwise the series has no stable release, and they're given the true reason. The series that's followed is the one in the project, whatever the listing. Choosing a hold or a series drops the other. | Showing the note and the warning, and that pasting a listing leaves the project's series alone. |
| A button never offers a file for the wrong machine. | A file's machine is what its marked words mean, or its pattern's answer where it has no mark. It's stopped if its name contradicts that, as set out below. A card links only to files for the visitor's system and processor, and to their checksums and signatures. If the processor is hidden, those are files for any processor. Whatever you mark or answer, no button has an ending that needs another system, as `.exe` does on Linux. A visitor whose processor is known gets the default, or else the newest stable release before it that has a file to offer them. | What each usual word means, and which files a pattern's answer reaches. Which endings a button offers. That a visitor whose processor is hidden gets a file or a question whenever one would help. The exported script that recognizes the visitor. |
| A button never offers a checksum. | No file that's known for a checksum or a signature is a download, and a card's downloads all have an ending that buttons offer, or none. | Which names are a checksum's, and finding a name's ending. |
| A file that's kept to the tables for a visitor is never on their card. | No card links to a download that a Tables only for its visitor matches. A path has a choice's text just when the rule above says so. A visitor is asked for their processor only if some answer leads to a file. A card with an older release knows whether it passed over a kept file, and whether that was the default's. The other rules here hold whatever the choices are. | Cutting the listed folder off a path before it's matched, and leaving kept files out of the setup steps. |
| A Prefer only reorders a card. | A card has all of its release's files that fit the machine, have an ending that buttons offer and aren't kept to the tables, and no others. Of any two, the first Prefer for that visitor that tells them apart puts its file first, and if none does, the usual order holds. The first is on the button. | The usual order itself, each choice's count, and what Every visitor, Files and Export say of the choices. |
| Every listed file is reachable or reported. | A file that was found in the listing is reported as unplaced exactly when the page has no link to it. Each link is in a part of the page that's shown to some machine. With a new project's tables and archive, every understood file is linked, with the checksums that were paired with it. | That no file is skipped as a heading, a folder or a comment, and that every link that a browser would show in pasted HTML is found. Skipped lines are shown in the Listing step, and don't count as unplaced. That a visitor can pick each machine and open each fold. |
| A link leads to its file. | A folder is taken as the listed one only if it holds every entry. Each link is then the address and the file's path below that folder, encoded so that it decodes to that path. A relative path with no listed folder follows the address in the same way. The page links only to paths that were found in the listing. It never links a full path in a text listing that names no folder, or one that was seen to be a tree's branch, cut short or garbled. | That the first line's folder is taken when it should be, and spotting a branch or a damaged name. Which addresses are accepted, rooted links and whole addresses in a listing, and a setup step's `{url}`. |

**On the page, the proofs cover which files are linked, for whom, and which is on the button.** All of the page's words are only tested, including releases, machines, sizes and the note about an older release. So are the order of its rows and releases, drawing the preview and writing the HTML.

Pairing files with checksums, the setup steps, saving, asking before a project is replaced, and Undo are only tested too. So is handing each step's result to the next, in `state/editor.stet`. The proofs don't rule out a panic. One rule is checked on every call, and not proved: that a link is safe for a browser to follow.

`output/promises.stet` states what holds of every page. `rules/meaning.stet` and `output/contents.stet` define what the claims mean by a name's reading and a block's links, and are kept apart from the code that they judge.

## Known faults

These can mislead a visitor, and Export may not warn of them. REVIEWS.md has an example of each.

| What happens | Remedy |
|-|-|
| `21+37` outranks `21.0.5+11`, and `2.0-release` outranks `2.0-patch1` or `2.0-sp1`. | Hold the default. |
| A word or a system's version after the numbers, as in `2.0-release` or `2.0_24.04`, makes a newer release than 2.0. | Hold the default, though those files stay in a release of their own. |
| Suggest may take the wrong one of two numbers, as in `Fedora-Server-40-1.14`, and takes Alpine's `.apk` for Android's. | Correct the marks, and keep the `.apk` to the tables. |
| In an index page's text, a name such as `Paint.NET 5.1.2-x64.exe` is cut in two, and IIS's sizes run into the names, so links are dead. A checksum or a `.rar` whose name starts like a heading, as `Total Commander` does, is skipped. | Paste the page's HTML, or list with `find .`. |
| In IIS's HTML, each file has the next one's size. | List with `ls -lR` or `find .`. |
| Two index pages pasted together, `find app -type f`, `tree -i` and `ls -lgo` give dead links. | List with `find .`. |
| A server's footer, such as `Apache/2.4.58 (Win64)`, a half-synced file in `.~tmp~/`, or an empty folder from `find` can pass for a release's file. | Delete the line. |
| A `.patch` or a library's `.a` is offered as a "Program", and a `-doc` package for any processor can be the button. | Tables only. |
| If the default has only a file that buttons don't offer, such as a `.rar` or a `.qcow2`, the note says that it has no build. | Tables only for that ending corrects the note. |
| In one folder, `1_1_0` also gets the checksum list of `1_0_0`, and `2024-02-01` that of `2024-01-02`. A signature named without an ending goes to every file with that stem. | Delete the line, or give each release a folder and each signature its file's whole name. |
| Files with the same name in different folders have rows that read alike. | None, though a Prefer chooses the button's. |
| In a setup step, a shell's `${release}` is filled in, and `"{file}"` may get a second pair of quotes. `curl -O {url}` may save under another name than `{file}`. A step with `{verify}` is dropped whole if the file has no such checksum. | Write `$release`, a bare `{file}` and `curl -o {file} {url}`, and give `{verify}` a step of its own. |
| A hold whose release has gone falls back to the newest, and a series can leave a machine with an old release or none. | Read Details and Every visitor after each new listing. |

## Where the brief was silent

- **Emulation isn't a fit.** 64-bit Windows isn't offered a 32-bit build, nor Apple silicon an Intel one. Those are still in the tables.
- **The page asks when it can't tell.** Safari, Firefox and any browser on plain HTTP hide the processor, so their visitors usually answer one question first. Linux distributions aren't told apart, so a `.deb` or an `.rpm` comes after an AppImage or an archive, and says what it is.
- **Of two editions, the button takes the first in the alphabet,** so `debug` beats `desktop` unless a button choice says otherwise. The other is listed below it.
- **A name with no processor isn't taken to run on all of them.** It stays unplaced until you say.
- **A machine that was dropped** gets its last stable release, with a note that says so.
- **A name that contradicts its pattern stays unplaced,** unless a later pattern reads it. That's so if its ending needs another system, or its edition names another machine. It's also so if a folder names another system and none is marked, or any word names another processor and none is marked. Source code is never stopped, and a file for another system is stopped only by its processor, since no button offers those. A marked word outranks a folder, so `android/app-1.0-linux-arm64.zip` is offered to Linux, as an SDK should be.
- **An answer keeps to files like the one that it was given about.** A word such as `arm`, `苹果` or `飞腾` hints at a machine without settling which, so a path that differs by one needs a pattern and an answer of its own. Likewise `64` alone means Intel's, unless the path hints at another processor, as `winarm64` does. `rules/hints.stet` has these words, and a folder with any other name, such as `handheld/`, takes the pattern's answer.
- **A build with no known test word is trusted,** unless its Release mark covers the strange word. So is a date, and `app-20240115.exe` outranks 2.0. Holding the default is the remedy, and Export doesn't insist on it.
- **A test word counts anywhere in a path,** as in `nightly/app-2.0.zip`, and even where it runs into Chinese, as in `RC版`. So does the `Mac` of `Mac版`, as a contradiction.
- **Such a word's switch stops at the Release mark.** With `dev` switched off, `Dev-Cpp-6.3` is stable, and `Dev-Cpp-7.0-dev` is still a test. The switch covers all the rest of the path, including a folder called `dev/`. An unknown word, or one that counts only beside a number or as a folder, such as the `a` of `1.1.1a`, is switched inside the mark too.
- **2.1 and 2.1.0 are one release,** and a hold at it lasts while any file has the spelling that it was held by.
- **Checksums are paired by name,** since a listing has no contents. `x.zip.sha256` goes with `x.zip`, and `SHA256SUMS` with the files in its folder. `app-1.0-x64.sha256` goes with `app-1.0-x64.exe` alone, but `app-1.0.sha256` with the whole release. A signature is for one file, unless it signs a checksum file.
- **One listing is one program.** Two programs' releases would be sorted together, so `plugin-9.0.exe` can become the default.
- **The exported page needs JavaScript for its buttons and setup steps.** Its tables work without.

## Working on it

    stet run --watch                    # serves it on port 8080, with Node 22.15 or later
    stet prove --thorough
    stet test --thorough --scripts      # needs Chromium
    stet release                        # writes the site to site/dist

In site/src, `rules/` reads the listing and chooses the files, `output/` makes the page, `state/` holds the project, and `views/` is the builder's own screen. The page is one tree, in `output/node.stet`, which the preview draws, the export writes and the report reads. The scripts in test/ export from the built site, visit the result as 31 different browsers, and run a listing of 10,000 files. `output/made_up_choices.tests` has a slow model of the button choices, with which every card is compared.

These parts of Stet might have fitted, and were left out:

- extra/data_table draws the builder's tables, but not the download page's, which have to be plain HTML in the export.
- code_view's `CodeField` takes Tab and Enter for indenting, and a listing isn't code, so that's a plain text area.
- tree_view would show the listing by folder, but the report has to put the unplaced files first, and be searched.
- combobox is for picking by typing, and the lists here are short enough for a `<select>`.
