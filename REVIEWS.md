# Reviews

## 2027-01-08, at 0e2fa05

The room is `@A Alba`, `@B Brin` and `@C Cora`, and " / " parts lines.

**Tried.** About 170 drafts by hand, on tidying, closing up, renumbering and references, and 300,000 jumbled ones, of which none panicked. In Chromium: the stance and bracket buttons, undo and redo, replacing a draft and getting it back, two tabs, a reload, full storage, files (with a byte order mark, in UTF-16, empty, cut short, and the same one twice), emoji, HTML as wording, 50 and 51 nested brackets, a narrow window, copying, and printing and comparing 600 articles. A key took about 0.5 s at 2,000 brackets, and up to 1 s with 165 delegations. Nothing put unaccepted wording in a reading.

### Bugs

1. **A later alternative is fused to the word before its bracket.**
   - Input: `The ban covers trawlers[, except in winter {-A -B -C} | and seiners {+A +B +C}].`
   - Right: the agreed text is "The ban covers trawlers and seiners." A blank was typed before "and". README.md teaches `marked[, if …]`, and said that no words are joined.
   - Seen: "The ban covers **trawlersand** seiners.", on the page and in a copy, with no warning.
   - The page's own buttons lead there. In the opening draft, click dispute [12] and "Add alternative", type "without a permit", and record Orsenne's support. Orsenne reads "the transfer of a catch at **seawithout** a permit."
   - A test does want `sub-[sea | soil]` to read "sub-soil". README.md's rules don't say which blanks count.

2. **Closing up turns an "and" list into an "or" list.**
   - Input: `(a) nets;` / `(b) lines, or [hooks; and {-A -B -C}]` / `(c) [pots {-A -B -C}].`
   - Right: no "or" after "(a) nets;". The list's joining word is "and", and the "or" is inside item (b). Rule 7 says that an "and" never becomes an "or", and that other words keep their order.
   - Seen: the agreed text is "(a) nets; **or**" / "(b) lines.", which looks finished.
   - A list with no joining word gains one too. `(a) nets` / `(b) lines, or [hooks {-A -B -C}]` / `(c) [pots {-A -B -C}]` reads "(a) nets, or" / "(b) lines".

3. **An input method's text is repeated when it opposes in a tag.** This is minor, since the page then shows the tag as a mistake.
   - Input: in `[x {+A }]`, before the "}", compose "-", then "-B", and commit it. This was done by Chromium's `Input.imeSetComposition`, and not on a real keyboard.
   - Right: `[x {+A -B}]`. The same steps with "+B" work.
   - Seen: `[x {+A --B-B}]`.

### For the owner to decide

Each of these follows README.md or looks deliberate, but could hurt a user. A reading is Alba's unless it says otherwise.

1. **Items can join the wrong list.** With Renumber on, `1. These are banned:` / `(a) nets; and` / `(b) lines.` / `[2. These are allowed: {-A}]` / `(a) pots; and` / `(b) traps.` lists "(c) pots" and "(d) traps" as banned. Likewise an emptied letter's Roman items join the letter before, and the "or" between the two letters goes. Should such items be marked?
2. **A list silently loses a joining word that's inside the removed bracket.** `(a) nets;` / `[(b) lines; or {-A}]` / `(c) pots.` reads "(a) nets;" / "(c) pots." Selecting the line and clicking "Bracket selection" makes just this form. Should the page warn?
3. **"(b) and" can still be a whole line,** and a list can still stop at "; and".
   - A new item that's tabled after the joining word stops the closing up, even once it's rejected. `(a) nets;` / `(b) [pots {-A}]; and` / `(c) lines.` / `[(d) traps. {-A}]` has "(b) and". So does a `[(b bis) traps; {-A}]` before (c).
   - So has a clause that loses all its items: `1. Parties mark:` / `(a) [nets {-A}]; or` / `(b) [pots {-A}]; and` / `2. They report.`
   - With commas inside the quotation marks, `(a) “nets,”` / `(b) “pots,” or` / `(c) [“lines.” {-A}]` stops at "or".
4. **Renumber can rewrite a year.** In text that's pasted with its line breaks, `1. Catch is capped until the end of` / `2030. It then falls.` reads "2. It then falls." A copy has no "was 2030".
5. **An unmarked reference can seem to have two targets.** With Renumber on, `## Article 1. Scope` / `## Article [2 {+A} | 3 {+B}]. Gear` / `## Article 4. Fund` / `See <Article 4>.` has two Articles 2, and "See Article 2." The agreed text with its marks off can likewise have two paragraphs 1 in one article, where an undecided heading is hidden.
6. **Tidying can change the sense.** `at [5 {-A}]–10 metres` reads "at –10 metres". `The U.S. [and Canada {-A}], Peru and Chile agree.` loses its comma. `Nets are marked[, and pots too. {-A}] Lines are not.` loses its first full stop.
7. **A replaced draft can be lost sooner than the page says.** "Replace your draft?" says that Undo works until the page is closed or reloaded, but one key in a second tab ends it too.

### What's called proved

README.md now says these, which its claims leave out:

- The claim on words doesn't count a blank beside a "|", so bug 1 meets it.
- No claim says what a number is. The one on `typeset.clean` even lets any paragraph go, by calling it a number, and it's the claims on its steps that keep the words.
- The claim on closing up lets a paragraph's last "and" become an "or", if any paragraph ends in "or". So bug 2 meets it.
- No claim says that every reference goes through the check, or that a sound one is left unmarked.
