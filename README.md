# Bracketed Treaty Text

A page for the secretariat of a negotiation. Type a draft with its disputed wording in brackets, and tag who backs what. The page shows the full draft, the agreed text or any delegation's preferred treaty, and what remains disputed between whom. It opens on an invented fisheries convention.

It's written in Stet, whose pages are experimental, and has only been tried in Chromium. There's no server. The draft is saved in the browser, and can be downloaded or opened as a text file.

    stet run --watch    # serves it at http://127.0.0.1:8080, and needs Node 22.15 or later
    stet prove
    stet test           # needs Chromium
    stet release        # writes the site to site/dist

## Using it

    @KOR Korvath
    @TAM Tamarind Isles

    # Title
    ## Article 1
    1. Nets [shall {+TAM -KOR} | may {*KOR}] be marked[, if [very {+KOR}] long {+KOR +TAM}].
    2. <Paragraph 1> is subject to <Article 4, paragraphs 2 and 3>.

`@` names a delegation, and any other line is a paragraph. A tag ends its alternative: `+` supports, `-` opposes, and `*` supports as a first choice. A reference goes in angle brackets, with the source's numbers. A backslash makes any mark plain text.

- **Click a dispute,** or a bracket in the preview, to select it in the source. The card under the source then records stances for you.
- **Pick one or two delegations** at the round table to see only what divides them.
- **A clean reading** can be compared with another delegation's, copied or printed.
- **A list that loses an item** is closed up, so its "; and" and its last full stop are where they belong.
- **Renumber** closes the holes in the agreed text or a clean reading, and its references follow. Those that can't are marked, and listed above it. Click one to select it in the source.

## The rules

1. Wording is agreed only when every delegation has accepted it, and all the brackets around it.
2. Silence is never support.
3. A clean reading takes at most one alternative from each bracket, and marks any that's undecided.
4. In every reading, a reference leads to the provision that it named in the source, or is marked.
5. Renumbering changes only numbers, and never the source or the full draft.
6. A list that loses no item reads as it would without closing up.
7. Closing up a list never turns an "and" into an "or", or an "or" into an "and". Apart from joining words and the numbers of emptied items, it keeps every word, in order.

Where the brief is silent, the page goes by these:

- A line names a delegation if "@" is the first thing on it that can be seen, even after a no-break space or a direction mark. A bracket, bar or brace on that line is a mistake.
- "#" makes a heading at the start of a line. Once an alternative has begun a line, it and its later rivals can begin with one too.
- A later alternative that starts on a new line, with a heading or a paragraph's number, starts a paragraph in every reading that takes it, and is counted and cited like any other. The "|" may be on either line, and the number may be inside a further bracket. The paragraph before reads as if the bracket were removed. A heading starts one even on its rival's line. Any other alternative runs on, so the limit is that a bullet does, and so does a number on its rival's line. A year that's typed as "2030. It…" at the start of such a line is taken for a number.
- Text outside brackets is common ground. A bracket is deleted once everyone opposes all of it. If everyone accepts two alternatives, it stays open.
- A delegation reads what the room has settled, or else its one first choice, or else the one alternative that it supports. If it opposes them all, the bracket goes. Anything else is undecided. So a wording that everyone accepts beats a delegation's first choice.
- The agreed text shows […] for each open bracket, since a missing "not" reverses a sentence. A switch takes those marks out.
- A dispute has a *single objector* when one delegation opposes an alternative, or wording around it, and all the others have accepted both. These are ranked by the words that would become agreed, and then by their order. One that only waits for a silent delegation is listed apart. Nobody is named in or inside a tie, since one yes wouldn't put the words in the agreed text.
- A *lone backer* is a single objector too. In a room of two or more, all the others oppose every alternative of an open bracket, and have accepted the wording around it. The last delegation "objects to deletion" if it accepts an alternative or opposes wording around it, and otherwise "is silent". The bracket is shown and ranked by the longest alternative that it accepts, or else the longest that it hasn't opposed, and by the first of two that are as long. In a room of two, one entry can name both sides.
- Two delegations are *at odds* over an open bracket if one accepts an alternative that the other opposes.
- While the source has a mistake, such as a lost bracket or an unknown code, only the full draft is shown, with nothing struck out. Brackets nest up to 50 deep.
- Tidying mends spaces, punctuation and a sentence's first capital, and never changes a word, so "pH" gains no capital. An emptied paragraph goes with its number. Of two commas that meet, one stays, so put both inside the bracket if both should go.
- A removed phrase passes its capital on if it began a sentence, even behind "(" or a quotation mark. A quotation that comes after the phrase keeps its case, since it may be a defined term. So do words in parentheses that come after it.
- Of two full stops that meet at a bracket's edge, one stays, and ends the sentence. A typed "..." or ". . ." stays whole. It takes in a full stop that follows it there, but not one before it, so `[spp.]...` has four.
- Beside a removed phrase, a no-break space or any other blank is tidied as a space is. Elsewhere it stays, so a number or a bullet that's indented by a no-break space is wording.
- An en dash straight before a figure or an undecided bracket is a sign, and stays. So write `[10–]20` if the dash should go with the 10. A straight `"` after a word or a figure, as in 6", never opens a quotation.
- An emptied pair of parentheses or quotation marks goes, including `''` and `«»`. A straight `'` opens a quotation after a blank or an opening mark, and the next one with no letter after it closes that, as `«` and `»` do. Any other `'` is an apostrophe and stays, as does one before a digit, or a `’` before a letter. The limit is that `'tis` is taken to open a quotation, which can leave a later pair behind, and a plural's apostrophe to close one, so `'[Parties]' nets'` loses its first two marks. A quotation that was typed with a blank inside, as in « nets », keeps it.
- A blank just inside "[" or "]" parts two words. One after a "|" does so only if the bracket's first alternative with wording begins with a comma, semicolon, colon or full stop that has no letter or figure straight after it, even across a bracket's edge. So `trawlers[, if lost | and seiners]` can read "trawlers and seiners", while `sub-[sea | soil]` and `1[,000 | 00]` join on. The limit is that `sea[—at night | by day]` joins on too, so type a blank before such a bracket. To join on after a comma's rival, type none after the "|", as in `net[, if lost |s]`.
- Taking an empty alternative ("no text") reads just as removing the bracket does. It's chosen, and agreed, like any other.
- A full stop that's typed directly before a comma, semicolon or colon never ends a sentence, even with a bracket's edge between them. Any other does, unless it closes one of these, as a whole word spelt just so: etc., e.g., i.e., sp., spp., Art., No., para., Ltd., a.m., p.m. The list has a limit either way. Before a removed phrase, "Inc." or "art." is taken to end its sentence, and a sentence that does end in "Ltd." is taken to run on.
- A full stop inside a closing quotation mark or parenthesis doesn't end the sentence, or else `(Halcyon Inc.) [North], and` would be broken in two. The limit is that `“Area.” [Where possible], each` reads `“Area.”, each`.
- A paragraph's number comes first, and not after a "]" on its line. It has a blank after it, such as a space, a tab or a no-break space, which is shown as one space. It's one of these:
  - digits and a point, as in "2.";
  - in parentheses, a letter (which may be repeated), a Roman numeral of i, v and x, or up to three digits and perhaps a letter, as in "(b)", "(xviii)" or "(1a)". So "(cod)" and "(1982)" stay wording, and so do "(ab)" and "(xl)";
  - either of those with bis, ter or quater, as in "2 bis.", "2ter." or "(b bis)". "(water)" stays wording;
  - one letter and a closing parenthesis, as in "a)";
  - digits joined by points, as in "3.1" or "7.1.1.", if the next wording in the source begins with a capital, past any "[" or empty alternative. So "2.5 km" stays wording, though "2.5 MW" doesn't.
- An item's number straight after a clause's, as in "1. (a)" or "1. [(a)", is a number too, but a third isn't. If the wording goes, so does "(a)". "3.1 (a)" needs its capital after the "(a)".
- A line's opening –, —, - or •, with a blank after it, is a bullet. Like a number, it stays unless its paragraph is emptied. "– 18 °C" at the start of a line is taken for a bullet too, so type a sign with no blank.
- A flag shows as much of its code as tells it from the others, so SAL, SEN and KOR are SA, SE and K. A code that begins another is shown whole.
- The editor shows a tag's "-" as a non-breaking hyphen, since a textarea has no other way to keep it with its code. What's saved, downloaded, copied or cut has the plain one. The limit is that the browser's own search may not find "-KOR" there.
- A tag stays when its wording is edited. It's for the secretariat to ask again.

### Numbers

- An article is a "##" heading that begins like "Article 5" or "Article 5 bis", in either case. It runs to the next "#" or "##". A clause runs to the next clause or heading, so the items, bullets and unnumbered paragraphs up to there are its own, and "3.1" isn't 3's. That's decided in the source, whatever a reading removes.
- A clause or article that removals leave with only its number goes, unless something of its own is left under it, such as an undecided item's mark. Then its number stays, alone on its line. An emptied item always goes, and any Roman items under it join the letter before.
- With Renumber on, articles count from 1 under each title, clauses from 1 under each heading, lettered items from (a), and Roman ones from (i). A bis, ter or quater gets an ordinary number, "b)" keeps its form, and (aa) follows (z). "3.1", "(1)", "(A)" and "Article 5A" stay as typed, and take no place in the count. A changed number has a note, which isn't copied or printed.
- Only what the rules above call a number is counted or can be cited. So put a bracket around a whole number and its wording, as in `[2. Nets | 3. Nets]` and not `Article [2 | 3]`, and type a blank after a "2." that's alone on its line. A number that a reading runs on after other wording counts as removed.
- A provision that's hidden only because a bracket is undecided keeps its place, and such a heading still restarts the clauses. So with the agreed text's marks off, a count can skip or restart with nothing to show why. One that its reader opposes has no place, even in an undecided bracket. Rivals in one bracket with the same number share a place.
- A list ends at a clause or a heading. Any other paragraph ends it only if the next item is typed "(a)", or for a Roman list, "(i)". So a second list that's typed from "(b)" runs on from the first. Letters are always taken to be above Roman numerals, so a list that's nested the other way is miscounted.
- Where a clause's removed opening line is all that parted two lettered lists, and the second is typed from "(a)", a line that says "[opening removed]" takes its place, and the second list counts from (a). No switch hides that mark, and it's copied, printed and compared. It's there even if the second list has lost its "(a)", or the first has lost every item and kept its opening. A closing paragraph of the first clause doesn't part them. Wording that's left of the opening, or taken in its place, does, so that list counts from (a) with no mark. The limit is that items still join what's before them, unmarked, if they're typed to run on, if no lettered list comes before, or if what they lose is only a heading or an unnumbered line. For a reference, both lists are in the first clause, so a letter that both have is "ambiguous".
- "(i)" is a letter if its list's last letter was (h), unless (ii) comes next. So are "(v)" after (u) and "(x)" after (w), unless they carry on a Roman list. Any other is Roman. The limit is that a lone Roman (i) under (h) is taken for a letter, and the (i) of "(g), (i), (j)" for a Roman one. In "(b) (i) Nets", the "(i)" has its place in the count, though it's tidied as wording.
- A dispute gives the place of its bracket's first wording, by the source's numbers. An unnumbered paragraph after a list is placed in its clause, and an item with no clause as in "Article 3, subparagraph (b)".

### The end of a list

A lettered or Roman list's *joining word* is an "and", "or" or "and/or" that ends its last item but one, after a semicolon or a comma. The agreed text and the clean readings close up a list that loses an item, with Renumber on or off, and copying, printing and comparing follow them.

- An item that removals leave with only its number, punctuation and a joining word goes, like any emptied item.
- The joining word moves to the item that's now last but one, after that item's own semicolon or comma. If only one item is left, the word goes.
- If the last item has gone, the new last item ends as that one did, in place of its own semicolon or comma.
- An item with a list under it ends where that list does. So if a letter's whole Roman list goes, a word that ended it comes back to the letter's own line.
- An item that's shown as undecided is still one of its list. With the agreed text's marks off, the list closes up without it, though it keeps its place in the count.

**Type the joining word outside the item's bracket,** as in `(b) [lines]; and` or `[(b) lines]; and`. In `[(b) lines; and]` it goes with the item, and the list is left with none, since rule 1 outranks these and no reading is given a word that its reader hasn't accepted. Punctuation is taken from inside a removed bracket too.

For a list that's typed in some other way:

- The list is the one that the reader would have with the removed wording put back, from each bracket's first alternative that has any. An item in a rival to wording that was taken isn't lost.
- A joining word is in small letters, so "AND", "nor" and "but" stay where they are. So does one with no semicolon or comma before it, on a line of its own, or shown as undecided. The limit is that a new last item can then read "lines; but." or "lines; […].".
- A word that only ends its item because wording after it was removed is no joining word, so `(b) lines, or [hooks; and]` can read "(b) lines, or", for the secretariat to mend. A removed rival, as in `[and] [or]` or `and[/or]`, doesn't count as such wording, and nor does punctuation. The limit is that a rival is only ever "and", "or" or "and/or", so `[and] [but]` leaves its "and" where it is.
- If earlier items end with the same word, as in "; or" after each, those are joining words too, and stay unless their item is emptied or is now the last. If an item that would take the word or a new ending already ends in another "and" or "or", the list is left for the secretariat to mend.
- An item with no semicolon or comma of its own takes the joining word's, unless it ends in a colon. If it's now the last, it takes the lost ending, unless it already ends in a full stop or a colon. An undecided mark counts as one item, however many it hides, so it can read "[…]; and".
- What follows a last item is its own if it's a Roman list, or bullets or numbers such as "(1)" up to a full stop. An unnumbered paragraph never is. Between two items, such a paragraph only ends the first if it ends in a semicolon, a comma or a joining word.
- An emptied letter has gone even if its Roman items stay, so they end the letter before, and the joining word moves or goes as it would without them. A last item's own "; and", which joins its clause to the next, is part of its ending.
- Lists of bullets, "(1)" or "(A)" aren't closed up. The "(i)" of "(b) (i) Nets" is tidied as wording, so it stays when it's emptied, unless its bracket holds it too.

### References

- A reference is `<Article 5>`, `<Article 5, paragraph 2(b)(ii)>`, `<paragraph 2>` of this article, or `<subparagraph (b)>` of this clause. An item with no clause is `<Article 3, subparagraph (b)>`. The last part may be plural, as in `<Articles 2, 3 and 5>`, `<paragraphs 2 to 4>` or `<paragraphs 1(a) and (b)>`, and a range names only its ends. `<paragraph 3.1>` can be cited, but "(1)" and "(A)" can't.
- Whatever may follow "Article 5," may come before "of Article 5" instead, as in `<paragraphs 1 and 2 of Article 5>`, and keeps that order when it's renumbered or marked. Only one article can follow "of", so write `<subparagraph (b) of paragraph 2>` as `<paragraph 2(b)>`.
- A reference that names no article is a mistake if "of" can come next, and then "Article", "Articles" or another reference. That goes for either case, across one line break, and however the brackets could be decided. `<paragraph 2> of this Article` is sound, and so is `of [this | that] Article`, with no number. The limit is that any other wording between them hides the mistake, so `<paragraph 2> above of Article 5` and `<paragraph 2> of the Annex` still mean this article's paragraph.
- A "<" is plain text unless "Article", "paragraph" or "subparagraph" comes straight after it, with its first letter in either case. `\<` always is. A reference that's malformed, has a bracket inside it, or names something that the source lacks is a mistake. Its words are tidied and counted as wording.
- A reference reads "[removed: …]", with its words as typed, if the reading has removed anything that it names. Otherwise it's "ambiguous" if two places in the count were typed with that number, or else "undecided" if the provision is hidden as undecided. Neither switch hides these marks.
- An article is looked for under the reference's own title, and only then under the others. A reference is also "ambiguous" if the numbers that it would show could lead elsewhere. So with Renumber on, one to another title's Article 1 is marked if its own title then has an Article 1 too.

## What's proved, and what's tested

The proofs cover the steps from the typed source to a reading's paragraphs and the list of disputes, but not how the page draws them. They don't rule out a panic. The rule on references is checked on every call. [REVIEWS.md](REVIEWS.md) has the known bugs.

**The source** (`lexer.stet`, `parser.stet`, `grammar.stet`). Unless a mistake is reported:

- Every line that begins with "@", after any spaces or tabs, has a seat of its own, with a code of its own. No delegation's line has a bracket, a bar or a brace on it.
- No text is lost, and every "[" is either escaped, or opens a bracket that's closed. Each word is placed in the right alternative of every bracket around it.
- An alternative has just the stances that its own tag gives. With no tag, it has none.

Only tested: that a sound source isn't refused, cutting a tag into its entries and finding the code on a delegation's line, which other lines count as a delegation's, which "<" begins a reference, which references are mistakes, and where a bracket begins and ends for a click.

**The decisions** (`decisions.stet`, `reading.stet`, `guarantees.stet`):

- Bracketed words are only in the agreed text if, for each bracket around them, their alternative's tag has "+" or "*" for every delegation. No delegation is given bracketed wording that it hasn't accepted.
- The room takes an alternative exactly when it's the only one that everyone accepts, and every delegation then takes it too. Otherwise a delegation gets its one first choice, or else the one alternative that it supports. A bracket is removed exactly when its reader opposes all of it, and in every other case it's undecided.
- A reading takes at most one alternative from each bracket, and all of the wording that it has chosen. There's a clean text exactly when no mistake is reported.

**The typeset reading** (`typeset.stet`, `tidy.stet`, `endings.stet`, `layout.stet`, `wording.stet`):

- Each undecided bracket in the wording that a reading takes has one mark, in order, and no other bracket has one. That leaves out the agreed text with its marks switched off.
- A reading keeps the chosen words, in order, and adds, joins and splits none. There are three exceptions:
  - A stretch of wording may gain a first capital.
  - A paragraph or an article's heading that's left with only its numbers may go, or keep just the first.
  - Closing up may drop a paragraph's last "and", "or" or "and/or", and the paragraph too if only its numbers are left. It may end a paragraph with one of those words, but only one that already ended a paragraph of that reading.

Only tested:

- **Which later alternatives are parted from the wording before their bracket,** by a space or as a new paragraph. Those that were found are proved to begin a new word.
- **Rule 6, and that an "and" never becomes an "or", or the reverse.** The proof doesn't say which paragraph loses or gains a joining word, or which word it gets.
- **What counts as a number,** and so that wording is never taken for one, and then dropped or renumbered.
- **Punctuation.** The proof ignores which blanks and which of `( ) “ ” ‘ ’ " ' « » , — – ; : . ? !` stand between words, even in "2.5", "–18", "Party's" or `6"`. Tidying's tables are proved to drop only marks that collide, but not that each mark is looked up rightly.
- **Layout:** when a clause's or an article's number stays alone, where a capital is due, where paragraphs break, their styles, and the full draft.

**Numbers and references** (`fair_copy.stet`, `count.stet`):

- With Renumber on or off, a reading keeps its paragraphs, wording and marks, in order. Only a paragraph's number, an article's number or a reference may be rewritten, and each stays where it was. All that may be added is lines that say "[opening removed]".
- A reference only passes its check if each number in it leads to just one provision of the reading, which is shown, and is the one that it named in the source.

Only tested: where "[opening removed]" is due, that every reference goes through that check, that a sound one isn't marked, and which mark the others get. The check relies on finding the provisions, counting them, telling which a reading shows, and reading and looking up a reference, which are all only tested. So is that a rewritten number or reference changes only in its numerals.

**The disputes** (`standing.stet`, `disputes.stet`, `guarantees.stet`):

- A bracket is called Open, Moot, Deleted or Agreed exactly when its own tags and those around it make it so. None is called settled while a delegation's reading differs there from the agreed text.
- Each open bracket is listed exactly once, and nothing else is. Every […] in the agreed text is on the list.
- A delegation is only named if it stands alone, and is said to object exactly when a tag says so. Every single objector and lone backer is named, except in or inside a tie. A backer is shown with an alternative that it accepts, or if there's none, one that it hasn't opposed.
- The list is in order of its word counts, and then in the draft's order.

Only tested: a dispute's place, counting the words, picking a backer's longest alternative, who is at odds with whom, and narrowing the list to them.

**The page** is only tested. That covers drawing all of the above, comparing and copying readings, the buttons that edit the source, the letters on flags, and saving. The tests can't see the editor's clipboard, so its plain hyphens were only checked by hand.

`model.tests` draws treaties with up to five delegations, several lines and empty alternatives, and checks their readings, word counts, lone backers, rifts and selections against a separate, plain model. `count_model.tests` draws numbered treaties, checks their numbers and references against another model, and follows each unmarked reference through the finished text as a reader would. `closing_model.tests` draws lettered lists with Roman ones under them, and checks how they close up against a third. `openings_model.tests` draws clauses that lose their openings, and checks which lists stay apart against a fourth. Other drawn drafts check the tidying, that closing up a jumbled list multiplies no conjunction, that sound punctuation loses no mark, that figures and apostrophes stay, that "no text" reads as removal does, and that recording a stance changes no wording. Page tests read back figures that were worked out by hand.

The whole draft is read again at each key. With 450 brackets, a key took 0.15 to 0.25 seconds in a browser with no GPU.

## The code

It's in site/src. `lexer` and `parser` make a `draft`, and `leads` finds what comes before a later alternative. `decisions`, `reading`, `standing` and `disputes` are the rules, `typeset`, `numbering`, `quotes` and `tidy` make paragraphs, `initials` letters the flags, and `edits` rewrites the source. `provisions`, `numerals` and `outline` find and count the source's provisions, `citations`, `sequel` and `directory` read a reference and what follows it, and look it up, and `presence`, `openings`, `count` and `fair_copy` apply all that to a reading. `lists` finds a reader's lists, `closing` plans how they close up, and `endings` reads and rewrites an item's end. `hyphens` is for the editor. `desk` and `selection` hold the shared state, and `app` is where the views begin. `grammar`, `wording` and `layout` define the terms that the claims use, `guarantees` joins the claims up, and proofs/ has the lemmas. None of those runs.

The page uses Stet's look, panes, diff_view, undo, uploads, icons, tabs, menus, dialog, toasts and tooltips. It leaves out these parts:

- **code_view's CodeField** doesn't wrap lines, which prose needs, and can't color this notation.
- **data_table and tree_view:** the disputes are ranked lists of buttons, with no columns to sort or branches to open.
- **shortcuts** doesn't hear Ctrl+Z in a text field, and undo and redo are the only shortcuts.
- **combobox's MultiSelect:** a delegation has one of four stances, which suits a menu.
