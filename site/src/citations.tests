// Each number as it was typed, and its path.
fn paths_in(words: Str) -> Text? {
  (try cited_in(words))
    .map(it => "{words[it.span.start..it.span.end]}={it.path.map(step => step.number).join("/")}")
    .join(", ")
}

test "each number in a reference has the path that leads to it" {
  expect paths_in(each("Article 5", "article\u{a0} 5 ")) == "5=5"
  expect paths_in("Article 5bis, paragraph 2 ter(b)(ii)")
    == "5bis=5 bis, 2 ter=5 bis/2 ter, b=5 bis/2 ter/b, ii=5 bis/2 ter/b/ii"
  expect paths_in("Paragraph 3.1 (b bis)") == "3.1=3.1, b bis=3.1/b bis"
  expect paths_in("Article 3, subparagraph (b)") == "3=3, b=3/b"
}

test "the last part may be plural, and a range names only its ends" {
  expect paths_in(each("Articles 2, 3 and 5", "Articles 2, 3, and 5", "Articles 2 to 3 and 5"))
    == "2=2, 3=3, 5=5"
  expect paths_in("Article 3, paragraphs 2 to 4") == "3=3, 2=3/2, 4=3/4"
  expect paths_in("paragraphs 1(a) and 2") == "1=1, a=1/a, 2=2"
  expect paths_in("paragraphs 1(a) and (b)") == "1=1, a=1/a, b=1/b"
  expect paths_in("subparagraphs (a)(i), (ii) and (b)") == "a=a, i=a/i, ii=a/ii, b=b"
  expect paths_in("subparagraphs (h)(ii) and (i)") == "h=h, ii=h/ii, i=i"
}

test "whatever may follow an article may come before it, with the same paths" {
  part = each(
    "paragraph 2 ter(b)(ii)",
    "Paragraph 3.1",
    "subparagraph (b)",
    "paragraph 2, subparagraphs (a) to (c)",
    "paragraphs 1(a) and (b)",
  )

  (article, some(parts)) =
    (paths_in("Article 5 bis, {part}") else "").cut_text(", ") else panic("it has several numbers")
  expect paths_in("{part} of Article 5 bis") == "{parts}, {article}"
  expect paths_in("{part}\u{a0}of\u{a0}article 5 bis ") == "{parts}, {article}"
}

test "anything else is malformed" {
  words = each(
    "paragraph 2 of",
    "paragraph 2, of Article 5",
    "paragraph 2(b)of Article 5",
    "paragraph 2 ofArticle 5",
    "paragraph 2 of Articles 5 and 6",
    "paragraph 2 of Article 5 of Article 6",
    "subparagraph (b) of paragraph 2",
    "subparagraph (b) of Article 5, paragraph 2",
    "Article 4 of Article 5",
    "Article 4, paragraph 2 of Article 5",
    "Article",
    "Article5",
    "Article V",
    "Article 5A",
    "Article 5,",
    "Article 5(b)",
    "Article 3 of the Code",
    "Article 2 and 3",
    "Articles 2",
    "Articles 2 and",
    "Articles 2 3",
    "Articles 2 to 3 to 4",
    "Articles 2 and 3, paragraph 1",
    "paragraph 2, Article 5",
    "paragraph 2.",
    "paragraph (b)",
    "paragraph 2(1)",
    "paragraph 2()",
    "paragraph 2(b",
    "paragraphs 1 and (b)",
    "subparagraph 2",
    "subparagraph b",
    "subparagraph ((b)",
  )
  expect cited_in(words) is none
}
