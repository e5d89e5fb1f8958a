# Bracketed Treaty Text

This is a page for the secretariat of a negotiation. You type a draft with its disputed wording in square brackets, and tag which delegations support or oppose each alternative. The page then shows the full draft, the text that everyone has agreed, or any one delegation's preferred treaty. It also lists what remains disputed, and between whom.

It has no server. The draft is saved in the browser, and can be downloaded or opened as a text file.

## Running it

The page is written in Stet, whose pages are experimental, and it has only been tried in Chromium.

    stet run --watch    # serves it at http://127.0.0.1:8080, and needs Node 22.15 or later
    stet prove          # proves the claims
    stet test           # runs the tests, and needs Chromium
    stet release        # writes the site to site/dist

## A first draft

The page opens on an invented fisheries convention. Paste this over it, in the pane called Source:

```
@KOR Korvath
@TAM Tamarind Isles

## Article 1. Marking
1. Nets [shall {+TAM -KOR} | may {*KOR}] be marked[, if [very {+TAM -KOR}] long {+KOR +TAM}].
[2. Lost nets are reported. {+TAM -KOR}]
3. <Paragraph 1> applies to:
(a) trawlers;
(b) seiners; and
(c) [canoes {-KOR -TAM}].
```

- A line that begins with `@` names a delegation, and one that begins with `#` is a heading. Any other line is a paragraph.
- Square brackets hold disputed wording, and `|` parts its alternatives. Brackets can nest.
- A tag in braces ends its alternative. In it, `+` supports, `-` opposes, and `*` supports as a first choice.
- A reference goes in angle brackets, and uses the source's numbers.
- A backslash makes plain text of any of `[ ] | { } \ @ # <`.

Click **Agreed text** to see what both delegations have accepted. Each […] is a bracket that's still open. Both oppose item (c), so it has gone, and the list has closed up.

```
Article 1. Marking
1. Nets […] be marked, if […] long.
[…]
3. Paragraph 1 applies to:
(a) trawlers; and
(b) seiners.
```

Click **Clean reading**, and then Korvath, to see the treaty that Korvath would like.

```
Article 1. Marking
1. Nets may be marked, if long.
3. Paragraph 1 applies to:
(a) trawlers; and
(b) seiners.
```

From there, you can do these things:

- **Click a dispute,** or a bracket in the preview, to select it in the source. The card under the source then records stances for you.
- **Pick one or two delegations** at the round table to see only what divides them.
- **Compare** a clean reading with another delegation's, or copy or print it.
- **Turn on Renumber** to close the holes in the numbers, so that "3." above becomes "2.". References follow. Any that can't are marked and listed above the text, where a click selects one in the source.

Below, a *reading* is either the agreed text or a delegation's clean reading. The *room* is all the delegations, and a *provision* is an article, a clause, an item or any other paragraph.

## The rules that always hold

1. Wording is agreed only when every delegation has accepted it, and all the brackets around it.
2. Silence is never support.
3. A clean reading takes at most one alternative from each bracket, and marks any that's undecided.
4. In every reading, a reference leads to the provision that it named in the source, or is marked.
5. Renumbering changes only numbers, and never the source or the full draft.
6. A list that loses no item reads as it would without closing up.
7. Closing up a list never turns an "and" into an "or", or an "or" into an "and". Apart from joining words and the numbers of emptied items, it keeps every word, in order.

Rules 4 to 7 go by what the page takes for a number, a reference and a list. The [known limits](#known-limits) say where a person would read those differently.

## What's proved, and what's only tested

The proofs cover the steps from the typed source to a reading's paragraphs and the list of disputes. They don't cover how the page draws those, and they don't rule out a panic.

### The source

Unless a mistake is reported, these are proved:

- Every line that begins with "@", after any spaces or tabs, has a seat of its own, with a code of its own. No delegation's line has a bracket, a bar or a brace on it.
- No text is lost, and every "[" is either escaped, or opens a bracket that's closed. Each word is placed in the right alternative of every bracket around it.
- An alternative has just the stances that its own tag gives. With no tag, it has none.

It's only tested that a sound source isn't refused. So are cutting a tag into its entries, finding the code on a delegation's line, which other lines count as a delegation's, which "<" begins a reference, which references are mistakes, and where a bracket begins and ends for a click.

### The decisions

These are proved:

- Bracketed words are only in the agreed text if, for each bracket around them, their alternative's tag has "+" or "*" for every delegation. No delegation is given bracketed wording that it hasn't accepted.
- A bracket is taken, removed or left undecided exactly as the first two rules under [Deciding a bracket](#deciding-a-bracket) say.
- A reading takes at most one alternative from each bracket, and all of the wording that it has chosen. There's a reading exactly when no mistake is reported.

### A reading's wording

These are proved:

- Each undecided bracket in the wording that a reading takes has one mark, in order, and no other bracket has one. That leaves out the agreed text with its marks switched off.
- A reading keeps the chosen words, in order, and adds, joins and splits none. There are three exceptions:
  - A stretch of wording may gain a first capital.
  - A paragraph or an article's heading that's left with only its numbers may go, or keep just the first.
  - Closing up may drop a paragraph's last "and", "or" or "and/or", and the paragraph too if only its numbers are left. It may end a paragraph with one of those words, but only one that already ended a paragraph of that reading.

These are only tested:

- **Which later alternatives are parted from the wording before their bracket,** by a space or as a new paragraph. Those that were found are proved to begin a new word.
- **Rule 6, and that an "and" never becomes an "or", or the reverse.** The proof doesn't say which paragraph loses or gains a joining word, or which word it gets.
- **What counts as a number,** and so that wording isn't taken for one, and then dropped or renumbered.
- **Punctuation.** The proof ignores which blanks and which of `( ) “ ” ‘ ’ " ' « » , — – ; : . ? !` stand between words, even in "2.5", "–18", "Party's" or `6"`. Tidying's tables are proved to drop only punctuation that collides, but not that each character is looked up rightly.
- **Layout,** which is when a clause's or an article's number stays alone, where a capital is due, where paragraphs break, their styles, and the full draft.

### Numbers and references

These are proved:

- With Renumber on or off, a reading keeps its paragraphs, wording and marks, in order. Only a paragraph's number, an article's number or a reference may be rewritten, and each stays where it was. All that may be added is lines that say "[opening removed]".
- Rule 4 is checked on every call. A reference only passes that check if each number in it leads to just one provision of the reading, which is shown, and is the one that it named in the source.

It's only tested where "[opening removed]" is due, that every reference goes through the check, that a sound one isn't marked, and how the others are marked. The check relies on finding the provisions, counting them, telling which a reading shows, and reading and looking up a reference, which are all only tested. So is that a rewritten number or reference changes only in its numerals.

### The disputes

These are proved:

- A bracket is called Open, Moot, Deleted or Agreed exactly when its own tags and those around it make it so. None is called settled while a delegation's reading differs there from the agreed text.
- Each open bracket is listed exactly once, and nothing else is. Every […] in the agreed text is on the list.
- A delegation is only named if it stands alone, and is said to object exactly when a tag says so. Every single objector and lone backer is named, except in or inside a tie. A backer is shown with an alternative that it accepts, or if there's none, one that it hasn't opposed.
- The list is in order of its word counts, and then in the draft's order.

A dispute's place, counting the words, picking a backer's longest alternative, who is at odds with whom, and narrowing the list to them are only tested.

### The page

The page is only tested. That covers drawing all of the above, comparing and copying readings, the buttons that edit the source, the letters on flags, and saving. The tests can't see the editor's clipboard, so its plain hyphens were only checked by hand.

## The other rules

SPEC.md is a short brief. Where it's silent, the page goes by these.

### The source

- A line names a delegation if "@" is the first thing on it that can be seen, even after a no-break space or a direction mark. A bracket, bar or brace on that line is a mistake.
- "#" makes a heading at the start of a line. Once an alternative has begun a line, it and its later rivals can begin with one too.
- Brackets nest up to 50 deep.
- While the source has a mistake, such as a lost bracket or an unknown code, only the full draft is shown, with nothing struck out.
- A tag stays when its wording is edited. It's for the secretariat to ask again.

### Deciding a bracket

- Text outside brackets is common ground. The room settles on an alternative when it's the only one that everyone accepts, and deletes a bracket once everyone opposes all of it. Any other bracket stays open, even in a *tie*, where everyone accepts two alternatives.
- A delegation reads what the room has settled, or else its one first choice, or else the one alternative that it supports. So a wording that everyone accepts beats a delegation's first choice. If it opposes them all, the bracket goes. Anything else is undecided.
- An empty alternative ("no text") is chosen and agreed like any other, and reads just as removing the bracket does.
- The agreed text shows […] for each open bracket, since a missing "not" reverses a sentence. A switch takes those marks out. No switch hides a marked reference or "[opening removed]".

### Disputes

- A dispute has a *single objector* when one delegation opposes an alternative, or wording around it, and all the others have accepted both. These are ranked by the words that would become agreed, and then by their order. One that only waits for a silent delegation is listed apart. Nobody is named in or inside a tie, since one yes wouldn't put the words in the agreed text.
- A *lone backer* is a single objector too. In a room of two or more, all the others oppose every alternative of an open bracket, and have accepted the wording around it. The last delegation "objects to deletion" if it accepts an alternative or opposes wording around it, and otherwise "is silent". The bracket is shown and ranked by the longest alternative that it accepts, or else the longest that it hasn't opposed, and by the first of two that are as long. In a room of two, one entry can name both sides.
- Two delegations are *at odds* over an open bracket if one accepts an alternative that the other opposes.
- A dispute gives the place of its bracket's first wording, by the source's numbers. An unnumbered paragraph after a list is placed in its clause, and an item with no clause as in "Article 3, subparagraph (b)".

### How an alternative joins the text around it

- A blank just inside "[" or "]" parts two words.
- A blank after a "|" does so only if the bracket's first alternative with wording begins with a comma, semicolon, colon or full stop that has no letter or figure straight after it, even across a bracket's edge. So `trawlers[, if lost | and seiners]` can read "trawlers and seiners", while `sub-[sea | soil]` and `1[,000 | 00]` join on. To join on after a comma's rival, type no blank after the "|", as in `net[, if lost |s]`.
- A later alternative that starts on a new line, with a heading or a paragraph's number, starts a paragraph in every reading that takes it, and is counted and cited like any other. The "|" may be on either line, and the number may be inside a further bracket. The paragraph before reads as if the bracket were removed. A heading starts one even on its rival's line. Any other alternative runs on, including a bullet, and a number on its rival's line.

### Tidying

Tidying mends the spaces, punctuation and first capitals where brackets were. It never changes a word, so "pH" gains no capital.

- **Blanks.** Beside a removed phrase, a no-break space or any other blank is tidied as a space is. Elsewhere it stays, so a number or a bullet that's indented by a no-break space is wording.
- **Commas.** Of two commas that meet, one stays, so put both inside the bracket if both should go.
- **Capitals.** A removed phrase passes its capital on if it began a sentence, even behind "(" or a quotation mark. A quotation that comes after the phrase keeps its case, since it may be a defined term. So do words in parentheses that come after it.
- **The end of a sentence.** A full stop ends a sentence, except in three places:
  - It's typed directly before a comma, semicolon or colon, even with a bracket's edge between them.
  - It's inside a closing quotation mark or parenthesis, as in `(Halcyon Inc.) [North], and`.
  - It closes one of these, as a whole word spelt just so: etc., e.g., i.e., sp., spp., Art., No., para., Ltd., a.m., p.m.
- **Full stops that meet.** Of two that meet at a bracket's edge, one stays, and ends the sentence. A typed "..." or ". . ." stays whole. It takes in a full stop that follows it there, but not one before it, so `[spp.]...` has four.
- **Signs.** An en dash straight before a figure or an undecided bracket is a sign, and stays. A straight `"` after a word or a figure, as in 6", never opens a quotation.
- **Pairs.** An emptied pair of parentheses or quotation marks goes, including `''` and `«»`. A quotation that was typed with a blank inside, as in « nets », keeps it.
- **Apostrophes.** A straight `'` opens a quotation after a blank or opening punctuation, and the next one with no letter after it closes that, as `«` and `»` do. Any other `'` is an apostrophe and stays, as does one before a digit, or a `’` before a letter.

### What counts as a number

- A paragraph's number comes first, and not after a "]" in the middle of its line. It has a blank after it, such as a space, a tab or a no-break space, which is shown as one space. It takes one of these forms:
  - digits and a point, as in "2.";
  - in parentheses, a letter (which may be repeated), a Roman numeral of i, v and x, or up to three digits and perhaps a letter, as in "(b)", "(xviii)" or "(1a)". So "(cod)", "(1982)", "(ab)" and "(xl)" stay wording;
  - either of those with bis, ter or quater, as in "2 bis.", "2ter." or "(b bis)". "(water)" stays wording;
  - one letter and a closing parenthesis, as in "a)";
  - digits joined by points, as in "3.1" or "7.1.1.", if the next wording in the source begins with a capital, past any "[" or empty alternative. So "2.5 km" stays wording, though "2.5 MW" doesn't.
- An item's number straight after a clause's, as in "1. (a)" or "1. [(a)", is a number too, but a third isn't. "3.1 (a)" needs its capital after the "(a)". In "(b) (i) Nets", the "(i)" has its place in the count, but it's tidied as wording, so it stays when it's emptied, unless its bracket holds it too.
- A line's opening –, —, - or •, with a blank after it, is a bullet, and stays or goes as a number does.
- An article is a "##" heading that begins like "Article 5" or "Article 5 bis", in either case.
- Only these are counted or can be cited. So put a bracket around a whole number and its wording, as in `[2. Nets | 3. Nets]` and not `Article [2 | 3]`, and type a blank after a "2." that's alone on its line.

### Which provisions a reading has

- An article runs to the next "#" or "##". A clause runs to the next clause or heading, so the items, bullets and unnumbered paragraphs up to there are its own, and "3.1" isn't 3's. That's decided in the source, whatever a reading removes.
- An emptied paragraph goes with its number, as does the "(a)" of an emptied "1. (a)". But a clause's or an article's number stays, alone on its line, if something of its own is left under it, such as an undecided item's mark. An emptied item always goes, and any Roman items under it join the letter before.
- A number that a reading runs on after other wording counts as removed.
- A list ends at a clause or a heading. Any other paragraph ends it only if the next item is typed "(a)", or for a Roman list, "(i)". So a second list that's typed from "(b)" runs on from the first. Letters are always taken to be above Roman numerals.
- "(i)" is a letter if its list's last letter was (h), unless (ii) comes next. So are "(v)" after (u) and "(x)" after (w), unless they carry on a Roman list. Any other is Roman.
- Where a clause's removed opening line is all that parted two lettered lists, and the second is typed from "(a)", a line that says "[opening removed]" takes its place, and the second list counts from (a). That line is there even if the second list has lost its "(a)", or the first has lost every item and kept its opening. A closing paragraph of the first clause doesn't part the lists. Wording that's left of the opening, or taken in its place, does, so the second list then counts from (a) with no such line. For a reference, both lists are in the first clause, so a letter that both have is "ambiguous".

### Renumbering

- With Renumber on, articles count from 1 under each title, clauses from 1 under each heading, lettered items from (a), and Roman ones from (i). A bis, ter or quater gets an ordinary number, "b)" keeps its form, and (aa) follows (z).
- "3.1", "(1)", "(A)" and "Article 5A" take no place in the count. They stay as typed, except for a known limit in "1. (1)".
- A provision that's hidden only because a bracket is undecided keeps its place, and such a heading still restarts the clauses. One that its reader opposes has no place, even in an undecided bracket. Rivals in one bracket with the same number share a place.

### Closing up a list

A lettered or Roman list's *joining word* is an "and", "or" or "and/or" that ends its last item but one, after a semicolon or a comma. Every reading closes up such a list when it loses an item, with Renumber on or off. Lists of bullets, "(1)" or "(A)" aren't closed up.

- An item that removals leave with only its number, punctuation and a joining word goes, like any emptied item.
- The joining word moves to the item that's now last but one, after that item's own semicolon or comma. An item with neither takes the joining word's, unless it ends in a colon. If only one item is left, the word goes.
- If the last item has gone, the new last item ends as that one did, in place of its own semicolon or comma. With neither, it still takes that ending, unless it already ends in a full stop or a colon. A last item's own "; and", which joins its clause to the next, is part of its ending.
- If earlier items end with the same word, as in "; or" after each, those are joining words too, and stay unless their item is emptied or is now the last. If an item that would take the word or a new ending already ends in another "and" or "or", the list is left for the secretariat to mend.

**Type the joining word outside the item's bracket,** as in `(b) [lines]; and` or `[(b) lines]; and`. Inside, it goes with the item, since rule 1 outranks these and no reading is given a word that its reader hasn't accepted. Punctuation can be taken from inside a removed bracket.

These say which word joins a list, and which items it has:

- A joining word is in small letters, so "AND", "nor" and "but" stay where they are. So does one with no semicolon or comma before it, on a line of its own, or shown as undecided.
- A word that only ends its item because wording after it was removed is no joining word, so `(b) lines, or [hooks; and]` can read "(b) lines, or". Punctuation doesn't count as such wording, and nor does a removed "and", "or" or "and/or", as in `[and] [or]` or `and[/or]`.
- The list is the one that the reader would have with the removed wording put back, from each bracket's first alternative that has any. An item in a rival to wording that was taken isn't lost.
- An item that's shown as undecided is still one of its list. A mark counts as one item, however many it hides, so it can read "[…]; and". With the agreed text's marks off, the list closes up without it.
- An item with a list under it ends where that list does. So if a letter's whole Roman list goes, a word that ended it comes back to the letter's own line. If the letter is emptied and its Roman items stay, they end the letter before, and the joining word moves or goes as it would without them.
- What follows a last item is its own if it's a Roman list, or bullets or numbers such as "(1)" up to a full stop. An unnumbered paragraph never is. Between two items, such a paragraph only ends the first if it ends in a semicolon, a comma or a joining word.

### References

- A reference is `<Article 5>`, `<Article 5, paragraph 2(b)(ii)>`, `<paragraph 2>` of this article, or `<subparagraph (b)>` of this clause. An item with no clause is `<Article 3, subparagraph (b)>`. The last part may be plural, as in `<Articles 2, 3 and 5>`, `<paragraphs 2 to 4>` or `<paragraphs 1(a) and (b)>`, and a range names only its ends. `<paragraph 3.1>` can be cited, but "(1)" and "(A)" can't.
- Whatever may follow "Article 5," may come before "of Article 5" instead, as in `<paragraphs 1 and 2 of Article 5>`, and keeps that order when it's renumbered or marked. Only one article can follow "of", so write `<subparagraph (b) of paragraph 2>` as `<paragraph 2(b)>`.
- A "<" is plain text unless "Article", "paragraph" or "subparagraph" comes straight after it, with its first letter in either case. A reference's words are tidied and counted as wording.
- A reference is a mistake if it's malformed, has a bracket inside it, or names something that the source lacks.
- One that names no article is also a mistake if "of" can come next, and then "Article", "Articles" or another reference. That goes for either case, across one line break, and however the brackets could be decided. `<paragraph 2> of this Article` is sound, and so is `of [this | that] Article`, with no number.
- A reference reads "[removed: …]", with its words as typed, if the reading has removed anything that it names. Otherwise it's "ambiguous" if two places in the count were typed with that number, or else "undecided" if the provision is hidden as undecided.
- An article is looked for under the reference's own title, and only then under the others. A reference is also "ambiguous" if the numbers that it would show could lead elsewhere. So with Renumber on, one to another title's Article 1 is marked if its own title then has an Article 1 too.

### On the page

- Copying, printing and comparing follow the reading as it's shown. A changed number has a note, which isn't copied or printed.
- A flag shows as much of its code as tells it from the others, so SAL, SEN and KOR are SA, SE and K. A code that begins another is shown whole.
- The editor shows a tag's "-" as a non-breaking hyphen, since a textarea has no other way to keep it with its code. What's saved, downloaded, copied or cut has the plain one.

## Known limits

The page gives no warning of these, so check a reading before you rely on it. In the examples, " / " parts lines, and a bracket is removed unless the text says otherwise.

### Wording and punctuation

- Tidying can change the sense. `at [5]–10 metres` reads "at –10 metres", so write `[5–]10`. `Nets are marked[, and pots too.] Lines are not.` loses its first full stop.
- The end of a sentence can be misjudged. Before a removed phrase, "Inc.", "art." or "U.S." is taken to end one, so `The U.S. [and Canada], Peru` loses its comma. A sentence that does end in "Ltd." or inside a quotation is taken to run on, so `“Area.” [Where possible], each` reads `“Area.”, each`.
- `'tis` is taken to open a quotation, which can leave a later pair behind. A plural's apostrophe is taken to close one, so `'[Parties]' nets'` loses its first two quotation marks.
- Tidying only knows English punctuation. `„Area“ [are]` reads "„Area“are" when the bracket is kept, and two Arabic commas that meet both stay.
- The second alternative of `sea[—at night | by day]` joins on to "sea", so type a blank before such a bracket.
- A backslash before ">" stays, so `\<Article 5\>` reads `<Article 5\>`. Leave the ">" plain.

### Numbers and references

- A year that's typed as "2030. It…" at the start of a line is taken for a number, so Renumber rewrites it. "– 18 °C" there is taken for a bullet, so type a sign with no blank.
- If a clause and the item on its line have the same figure, as in "1. (1)", Renumber changes both, so that can read "2. (2)".
- A lone Roman (i) under (h) is taken for a letter. The (i) of "(g), (i), (j)" is taken for a Roman one, and so is the second of two separately bracketed proposals for (i). Renumber can then show two items (i).
- A list with letters under Roman numerals is miscounted, and can lose its joining word.
- Items join what's before them, with no "[opening removed]", if they're typed to run on, if no lettered list comes before, or if they lose only a heading or an unnumbered line. So do an emptied letter's Roman items, and an "or" between the two letters can go.
- With the agreed text's marks off, a count can skip or restart with nothing to show why.
- An unmarked reference can seem to have two targets. That happens after such a restart, with two items (i), or when a heading such as `Article [2 | 3]`, which isn't counted, shows a number that Renumber also gives.
- `<paragraph 2> above of Article 5` and `<paragraph 2> of the Annex` still mean this article's paragraph. `<subparagraph (b)> of paragraph 1` still means this clause's (b).

### The ends of lists

- `[(b) lines; or]` leaves its list with no joining word. "Bracket selection" makes just that form from a whole line.
- A line can be left as just "(b) and". `(b) [lines]; and [also]` reads so if both brackets go. So does `(b) [lines]; and` if a rejected item was tabled after the joining word, or if that "and" joins its clause to the next, and the clause loses every item.
- `(c) [pots] or [traps].` reads "(c) or."
- A list can stop at a word that isn't taken for its joining word, as in "lines; but." or "lines; […].". It stops at "and" after `[and] [but]` if the "and" is kept, and at "or" after `“pots,” or`.
- If letters run on into a second list, its joining word can cross into the first, as in "(b) lines.; and".
- A lower level that's lettered "a." isn't known as one, so when its item goes, the list can end in "(b) lines:".

### Disputes

- Two delegations that support different alternatives, and oppose nothing, aren't at odds. So the page can say "No open bracket divides them" though their readings differ.
- If all but one delegation accept "no text", the dispute is ranked last, at "0 words", and doesn't show the wording at stake.

### The page

- When a line begins with "]", the full draft runs it on from the paragraph or heading before. The readings are right.
- With about 110 delegations, or 60 on a phone, their buttons leave almost no room for a clean reading.
- An input method repeats its text when it composes a "-" in a tag, which then shows as a mistake.
- The browser's own search may not find "-KOR" in the editor.
- One key in a second tab ends Undo in the first, so a replaced draft can be lost sooner than the page says.
- The whole draft is read again at each key. In a browser with no GPU, a key took about 0.2 seconds with 450 brackets, and 0.5 with 2,000. With 165 delegations it took up to 2.5 seconds, and deleting all their lines once took 21.

## The code

The code is in site/src. Start at `pipeline.stet`, which lists the steps from a draft to the reading that the page shows.

| Job | Modules |
|-|-|
| Reading the source | `lexer` and `parser` make a `draft`, and `leads` finds what comes before a later alternative. |
| Finding its numbers | `numbering` and `numerals` spell them, `labels` says where they can stand, and `provisions` and `outline` find and count the provisions. |
| Finding its references | `citations` reads one, `sequel` reads what follows it, and `directory` looks it up. |
| Deciding | `decisions`, `reading` and `standing` decide the brackets, `disputes` ranks the open ones, and `excerpts` shortens them. |
| Making paragraphs | `full_draft` and `typeset` fill a `galley` with `prose`. `tidy`, `quotes` and `pruning` mend a reading's, with help from `characters`. |
| Closing up | `lists` finds a reader's lists, `closing` repairs them, and `endings` reads and rewrites an item's end. |
| Renumbering | `presence` says which provisions a reading has, `count` numbers them and follows references, and `openings` keeps lists apart. |
| The page | `app` is where the views begin, and `desk` and `selection` hold their state. `edits` rewrites the source, `hyphens` is for the editor, and `initials` letters the flags. |
| Proofs | `grammar`, `wording` and `layout` define the terms that the claims use, `guarantees` joins the claims up, and proofs/ has the lemmas. None of those runs. |

In the code, a *mark* is only ever "[…]" or "[undecided]". A bracket's own characters are *delimiters*, a reference that the page marks is *flawed*, and "[opening removed]" is a *notice*.

Each .tests file has one subject, and they share the helpers in `helpers.tests` and `patterns.tests`. Page tests read back figures that were worked out by hand, and many other tests draw their drafts at random. Five files compare drawn drafts with plain models. Those models, like the spec functions, must stay separate from the code that they check.

- `model.tests` checks readings, word counts, lone backers, rifts and selections, with up to five delegations.
- `rewriting_model.tests` checks readings against a rewriting of the source.
- `count_model.tests` checks numbers and references, and follows each unmarked reference as a reader would.
- `closing_model.tests` checks how lettered and Roman lists close up.
- `openings_model.tests` checks which lists stay apart.

The page uses Stet's look, panes, diff_view, undo, uploads, icons, tabs, menus, dialog, toasts and tooltips. It leaves out these parts:

- **code_view's CodeField** doesn't wrap lines, which prose needs, and can't color this notation.
- **data_table and tree_view** don't suit the disputes, which are ranked lists of buttons, with no columns to sort or branches to open.
- **shortcuts** doesn't hear Ctrl+Z in a text field, and undo and redo are the only shortcuts.
- **combobox's MultiSelect** doesn't suit a stance, which is one of four, and so goes in a menu.
