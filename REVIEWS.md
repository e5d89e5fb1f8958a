# Reviews

Five of these findings have since been mended: the first review's bugs 1 and 2, and the removed opening in its question 1, and the second review's bug 1 and question 1. The rest stand.

## 2027-01-08, at 0e2fa05

The room is `@A Alba`, `@B Brin` and `@C Cora`, and " / " parts lines.

**Tried.** About 170 drafts by hand, on tidying, closing up, renumbering and references, and 300,000 jumbled ones, of which none panicked. In Chromium: the stance and bracket buttons, undo and redo, replacing a draft and getting it back, two tabs, a reload, full storage, files (with a byte order mark, in UTF-16, empty, cut short, and the same one twice), emoji, HTML as wording, 50 and 51 nested brackets, a narrow window, copying, and printing and comparing 600 articles. A key took about 0.5 s at 2,000 brackets, and up to 1 s with 165 delegations. Nothing put unaccepted wording in a reading.

### Bugs

1. **A later alternative is fused to the word before its bracket.**
   - Input: `The ban covers trawlers[, except in winter {-A -B -C} | and seiners {+A +B +C}].`
   - Right: the agreed text is "The ban covers trawlers and seiners." A blank was typed before "and". README.md teaches `marked[, if …]`, and said that no words are joined.
   - Seen: "The ban covers **trawlersand** seiners.", on the page and in a copy, with no warning.
   - The page's own buttons lead there. In the opening draft, click dispute [12] and "Add alternative", type "without a permit", and record Orsenne's support. Orsenne reads "the transfer of a catch at **seawithout** a permit."
   - A test does want `sub-[sea | soil]` to read "sub-soil". README.md's rules don't say which blanks count.

2. **Closing up turns an "and" list into an "or" list.**
   - Input: `(a) nets;` / `(b) lines, or [hooks; and {-A -B -C}]` / `(c) [pots {-A -B -C}].`
   - Right: no "or" after "(a) nets;". The list's joining word is "and", and the "or" is inside item (b). Rule 7 says that an "and" never becomes an "or", and that other words keep their order.
   - Seen: the agreed text is "(a) nets; **or**" / "(b) lines.", which looks finished.
   - A list with no joining word gains one too. `(a) nets` / `(b) lines, or [hooks {-A -B -C}]` / `(c) [pots {-A -B -C}]` reads "(a) nets, or" / "(b) lines".

3. **An input method's text is repeated when it opposes in a tag.** This is minor, since the page then shows the tag as a mistake.
   - Input: in `[x {+A }]`, before the "}", compose "-", then "-B", and commit it. This was done by Chromium's `Input.imeSetComposition`, and not on a real keyboard.
   - Right: `[x {+A -B}]`. The same steps with "+B" work.
   - Seen: `[x {+A --B-B}]`.

### For the owner to decide

Each of these follows README.md or looks deliberate, but could hurt a user. A reading is Alba's unless it says otherwise.

1. **Items can join the wrong list.** With Renumber on, `1. These are banned:` / `(a) nets; and` / `(b) lines.` / `[2. These are allowed: {-A}]` / `(a) pots; and` / `(b) traps.` lists "(c) pots" and "(d) traps" as banned. Likewise an emptied letter's Roman items join the letter before, and the "or" between the two letters goes. Should such items be marked?
2. **A list silently loses a joining word that's inside the removed bracket.** `(a) nets;` / `[(b) lines; or {-A}]` / `(c) pots.` reads "(a) nets;" / "(c) pots." Selecting the line and clicking "Bracket selection" makes just this form. Should the page warn?
3. **"(b) and" can still be a whole line,** and a list can still stop at "; and".
   - A new item that's tabled after the joining word stops the closing up, even once it's rejected. `(a) nets;` / `(b) [pots {-A}]; and` / `(c) lines.` / `[(d) traps. {-A}]` has "(b) and". So does a `[(b bis) traps; {-A}]` before (c).
   - So has a clause that loses all its items: `1. Parties mark:` / `(a) [nets {-A}]; or` / `(b) [pots {-A}]; and` / `2. They report.`
   - With commas inside the quotation marks, `(a) “nets,”` / `(b) “pots,” or` / `(c) [“lines.” {-A}]` stops at "or".
4. **Renumber can rewrite a year.** In text that's pasted with its line breaks, `1. Catch is capped until the end of` / `2030. It then falls.` reads "2. It then falls." A copy has no "was 2030".
5. **An unmarked reference can seem to have two targets.** With Renumber on, `## Article 1. Scope` / `## Article [2 {+A} | 3 {+B}]. Gear` / `## Article 4. Fund` / `See <Article 4>.` has two Articles 2, and "See Article 2." The agreed text with its marks off can likewise have two paragraphs 1 in one article, where an undecided heading is hidden.
6. **Tidying can change the sense.** `at [5 {-A}]–10 metres` reads "at –10 metres". `The U.S. [and Canada {-A}], Peru and Chile agree.` loses its comma. `Nets are marked[, and pots too. {-A}] Lines are not.` loses its first full stop.
7. **A replaced draft can be lost sooner than the page says.** "Replace your draft?" says that Undo works until the page is closed or reloaded, but one key in a second tab ends it too.

### What's called proved

README.md now says these, which its claims leave out:

- The claim on words doesn't count a blank beside a "|", so bug 1 meets it.
- No claim says what a number is. The one on `typeset.clean` even lets any paragraph go, by calling it a number, and it's the claims on its steps that keep the words.
- The claim on closing up lets a paragraph's last "and" become an "or", if any paragraph ends in "or". So bug 2 meets it.
- No claim says that every reference goes through the check, or that a sound one is left unmarked.

## 2027-01-08, a second review, at 0fb4979

The room and " / " are as above, and a reading is Alba's unless it says otherwise. The code hasn't changed since the first review.

**Tried,** all on the built page in Chromium. About 160 drafts by hand: brackets that run across lines and headings, rival numbers, lists nested in other ways, escapes, other languages' punctuation, and comparisons. About 2,000 random clicks, edits, undos and resizes raised no error, and each run left the page as a reload draws it. After each of 1,200 edits with emoji, Arabic and odd blanks, the saved source and the caret were right. Downloading, cutting and pasting, reloading straight after a key, going Back to the page after another tab's edit, and printing from a narrow window lost nothing. With 165 delegations and 100 brackets, a key took up to 2.5 s, and deleting all their lines took 21 s once. Nothing put unaccepted wording in a reading.

### Bugs

1. **An article in a later alternative turns the paragraph before it into a heading.**
   - Input: `## Article 1. Reports` / `1. Fleets report yearly. [They pay a levy. {-A -B -C} |` / `## Article 2. Levy` / `Fleets pay a levy. {+A +B +C}]` / `## Article 3. Review` / `The levy in <Article 2> is reviewed.`
   - Right: the agreed text has the clause "1. Fleets report yearly.", then the heading "Article 2. Levy", and a sound reference. README.md says that "#" makes a heading at the start of a line, and the full draft shows it as one.
   - Seen: one heading, "**1. Fleets report yearly. Article 2. Levy**". The reference reads "**[removed: Article 2]**", though everyone has accepted that article. With Renumber on, Article 3 becomes a second "Article 2".
   - A clause is run on too. `1. Fleets report yearly. [They pay a levy. {-A -B -C} |` / `2. Fleets pay a levy. {+A +B +C}]` reads "1. Fleets report yearly. 2. Fleets pay a levy.", where the full draft has two paragraphs.
   - "Add alternative" on the opening draft's dispute [13], then Enter and a heading, leads there. This is near the first review's bug 1, but a blank between the words wouldn't mend it.

2. **Renumber rewrites the "(1)" of "1. (1)".**
   - Input, with Renumber on: `[1. Fleets report. {+A}]` / `1. (1) Nets are marked.` / `(2) Lines are marked.`
   - Right: "1. Fleets report." / "2. (1) Nets are marked." / "(2) Lines are marked." README.md says that "(1)" stays as typed.
   - Seen: "2. **(2)** Nets are marked." / "(2) Lines are marked.", so there's no (1), and (2) comes twice.
   - Likewise `[1. Old. {-A}]` / `2. (2) Nets.` / `(3) Lines.` reads "1. (1) Nets." / "(3) Lines."

3. **In a large room, a clean reading can't be read on the screen.**
   - Input: 110 delegations, named as countries are, in a window of 1366 by 768. Click "Clean reading". In a window of 390 by 800, 60 are enough.
   - Right: the reading can be scrolled into view. README.md sets no limit on the room.
   - Seen: the delegations' buttons fill the pane. Scrolled to their end, they leave the reading a strip 32 pixels high, which is about one line.

4. **The full draft runs two paragraphs together when a line begins with "]".** This is minor, since the readings are right.
   - Input: `(a) nets;` / `[(b) lines; {+A}` / `](c) hooks; and` / `(d) pots.`
   - Right: (c) is a paragraph of its own, as it is in the source and in Alba's reading.
   - Seen: "[(b) lines;](c) hooks; and" is one paragraph. With `[## Article 1. Scope {+A}` / `]The Parties agree.`, the sentence is drawn as part of the heading.

5. **An escaped ">" keeps its backslash.** This is minor, since a plain ">" works.
   - Input: `Write \<Article 5\> here.`
   - Right: `Write <Article 5> here.` README.md says that a reference goes in angle brackets, and that "a backslash makes any mark plain text".
   - Seen: the full draft and the agreed text have `<Article 5\>`.

### For the owner to decide

Each of these follows README.md or looks deliberate, but could hurt a user.

1. **"Paragraph 2 of Article 2", the usual way to cite, is renumbered wrongly with no mark.** `## Article 1` / `[1. Old. {-A}]` / `2. Nets are marked.` / `3. See <paragraph 2> of <Article 2>.` / `## Article 2` / `1. Lines are cut.` / `2. Pots are tagged.` reads "See paragraph **1** of Article 2" with Renumber on, since `<paragraph 2>` always means this article's. Should that form be understood, or be a mistake?
2. **Two proposals for item (i) break the count.** After (a) to (h), take `[(i) pots; {-A}]` / `[(i) traps; {+A}]` / `(j) hooks.` / `See <subparagraph (j)>.` The second (i) is taken for a Roman one. With Renumber on, that reads "(i) traps;" / "(i) hooks." / "See subparagraph (i).", with no mark.
3. **An item can be left as just "or".** `(a) nets;` / `(b) lines; and` / `(c) [pots {-A}] or [traps {-A}].` ends in "(c) or.", since that "or" isn't a joining word. Should such an item go, or be marked?
4. **Closing up can damage a list that's typed in some other way,** with no warning.
   - With letters under Roman numerals, the joining word is lost. `(i) gear that is:` / `(a) fixed; or` / `(b) towed;` / `(ii) lines; and` / `(iii) [pots {-A}].` has no "and".
   - With letters that run on into a second list, the word crosses into the first. `(a) nets; or` / `(b) lines.` / `Parties also ban:` / `(c) pots; and` / `(d) [traps {-A}].` has "(b) lines.; and".
   - With "a." for a lower level, `(a) nets;` / `(b) lines; and` / `(c) [pots that are:` / `a. fixed;` / `b. towed {-A}].` ends in "(b) lines:".
5. **"No open bracket divides them" can be said of two delegations that want different treaties.** Pick Alba and Brin with `Nets [shall {+A} | may {+B}] be marked.` Neither has opposed anything, so they aren't at odds, though one reads "shall" and the other "may".
6. **A "no text" alternative sends a lone backer to the foot of the ranking.** `[Drift nets longer than two kilometres are banned. {+A -B -C} | {-A +B +C}]` is listed as "Alba objects", "0 words", "(no text)", below a dispute of two words. The entry doesn't show the wording that's at stake.
7. **Tidying only knows English punctuation, and README.md doesn't say so.** `„Area“ [are {+A}]` reads "„Area“are", though nothing was removed. Two Arabic commas that meet both stay.
