# Bracketed Treaty Text

A page for the secretariat of a negotiation. Type a draft with its disputed wording in brackets, and tag who backs what. The page shows the full draft, the agreed text or any delegation's preferred treaty, and what remains disputed between whom. It opens on an invented fisheries convention.

It's written in Stet, whose pages are experimental, and has only been tried in Chromium. There's no server. The draft is saved in the browser, and can be downloaded or opened as a text file.

    stet run --watch    # serves it at http://127.0.0.1:8080, and needs Node 22.15 or later
    stet prove
    stet test           # needs Chromium
    stet release        # writes the site to site/dist

## Using it

    @KOR Korvath
    @TAM Tamarind Isles

    # Title
    ## Article 1
    1. Nets [shall {+TAM -KOR} | may {*KOR}] be marked[, if [very {+KOR}] long {+KOR +TAM}].

`@` names a delegation, and any other line is a paragraph. A tag ends its alternative: `+` supports, `-` opposes, and `*` supports as a first choice. A backslash makes any mark plain text.

- **Click a dispute,** or a bracket in the preview, to select it in the source. The card under the source then records stances for you.
- **Pick one or two delegations** at the round table to see only what divides them.
- **A clean reading** can be compared with another delegation's, copied or printed.

## The rules

1. Wording is agreed only when every delegation has accepted it, and all the brackets around it.
2. Silence is never support.
3. A clean reading takes at most one alternative from each bracket, and marks any that's undecided.

Where the brief is silent, the page goes by these:

- A line names a delegation if "@" is the first thing on it that can be seen, even after a no-break space or a direction mark.
- Text outside brackets is common ground. A bracket is deleted once everyone opposes all of it. If everyone accepts two alternatives, it stays open.
- A delegation reads what the room has settled, or else its one first choice, or else the one alternative that it supports. If it opposes them all, the bracket goes. Anything else is undecided.
- The agreed text shows […] for each open bracket, since a missing "not" reverses a sentence. A switch takes those marks out.
- A dispute has a *single objector* when one delegation opposes an alternative, or wording around it, and all the others have accepted both. These are ranked by the words that would become agreed, and then by their order. One that only waits for a silent delegation is listed apart.
- Two delegations are *at odds* over an open bracket if one accepts an alternative that the other opposes.
- While the source has a mistake, such as a lost bracket or an unknown code, only the full draft is shown. Brackets nest up to 50 deep.
- Tidying mends spaces, punctuation and a sentence's first capital, and never changes a word. An emptied paragraph goes with its number, and the rest aren't renumbered. Of two commas that meet, one stays, so put both inside the bracket if both should go.
- Taking an empty alternative ("no text") reads just as removing the bracket does. It's chosen, and agreed, like any other.
- A full stop that's typed directly before a comma, semicolon or colon never ends a sentence, even with a bracket's edge between them. Any other does, unless it closes one of these, as a whole word spelt just so: etc., e.g., i.e., sp., spp., Art., No., para., Ltd., a.m., p.m. The list has a limit either way. Before a removed phrase, "Inc." or "art." is taken to end its sentence, and a sentence that does end in "Ltd." is taken to run on.
- A paragraph's number comes first, with a space after it, and is one of these:
  - digits and a point, as in "2.", or up to four plain characters in parentheses, as in "(b)" or "(iii)";
  - either of those with bis, ter or quater, as in "2 bis.", "2ter." or "(b bis)". With no space, it has to follow digits, a letter (which may be repeated) or a Roman numeral of i, v and x, so "(water)" stays wording;
  - one letter and a closing parenthesis, as in "a)";
  - digits joined by points, as in "3.1" or "7.1.1.", if the next wording in the source begins with a capital, past any "[" or empty alternative. So "2.5 km" stays wording, though "2.5 MW" doesn't.
- A flag shows as much of its code as tells it from the others, so SAL, SEN and KOR are SA, SE and K. A code that begins another is shown whole.
- A tag stays when its wording is edited. It's for the secretariat to ask again.

## What's proved, and what's tested

These are proved of every draft, once it has been parsed:

- The three rules hold of the wording that's chosen for the agreed text and for each reading. No delegation is given bracketed wording that it hasn't accepted, a bracket only counts as removed if its reader opposes all of it, and a draft with a reported mistake has no clean text (`reading.stet`).
- The room takes an alternative exactly when it's the only one that everyone accepts, and every delegation then takes it too (`decisions.stet`).
- A bracket is only called Agreed if everyone has accepted one of its alternatives, and those around it (`standing.stet`).
- The search for a lone holdout finds one exactly when there is one, and the disputes are in order of their word counts (`disputes.stet`).

All else is only tested. That includes parsing, and so which tags and brackets belong to which words; the choice among several supported alternatives; tidying and drawing the chosen wording and its marks; paragraph numbers; the letters on flags; counting words and disputes; telling an objector from a silent holdout; and the page itself. Generated drafts are checked against a separate, plain model of the readings. They also check that tidying keeps every word, and that "no text" reads as removal does. Page tests read back figures that were worked out by hand.

The whole draft is read again at each key. With 450 brackets, a key took about 0.14 seconds in a browser with no GPU.

## The code

It's in site/src. `lexer` and `parser` make a `draft`. `decisions`, `reading`, `standing` and `disputes` are the rules, `typeset`, `numbering` and `tidy` make paragraphs, `initials` letters the flags, and `edits` rewrites the source. `desk` and `selection` hold the shared state, and `app` is where the views begin.

The page uses Stet's look, panes, diff_view, undo, uploads, icons, tabs, menus, dialog, toasts and tooltips. It leaves out these parts:

- **code_view's CodeField** doesn't wrap lines, which prose needs, and can't color this notation.
- **data_table and tree_view:** the disputes are ranked lists of buttons, with no columns to sort or branches to open.
- **shortcuts** doesn't hear Ctrl+Z in a text field, and undo and redo are the only shortcuts.
- **combobox's MultiSelect:** a delegation has one of four stances, which suits a menu.
