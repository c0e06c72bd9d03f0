mod common;

use common::{build, build_with, standard};
use stet_fihris::{Book, Fault, HouseRules, Kind, Mark, Problem, Variants};
use typesetter::{mark, passage, refer, strings, ARABIC, ENGLISH};

#[test]
fn a_name_has_all_its_pages_in_both_indexes() {
    let mut book = Book::with_defaults(vec![
        mark(&["al-Jāḥiẓ"], 1, 9),
        mark(&["الجَاحِظ"], 1, 10),
        mark(&["al-Jāḥiẓ", "on misers"], 2, 11),
    ]);
    book.variants.push(Variants { spellings: strings(&["al-Jāḥiẓ", "الجَاحِظ"]) });

    let indexes = build(&book);
    assert_eq!(ENGLISH.lines(&indexes.english), ["al-Jāḥiẓ (الجَاحِظ), 1:9–10", "  on misers, 2:11"]);
    assert_eq!(ARABIC.lines(&indexes.arabic), ["الجَاحِظ (al-Jāḥiẓ)، ١:٩–١٠، ٢:١١"]);
}

#[test]
fn a_house_can_change_the_standard_rules() {
    let book = Book::with_defaults(vec![mark(&["ابن خلدون"], 1, 1), mark(&["البيروني"], 1, 2)]);
    assert_eq!(build(&book).arabic[0].heading, "ابن خلدون");

    let mut rules = standard();
    rules.leading_words.push("ابن".into());
    let indexes = build_with(&book, &rules);
    assert_eq!(ARABIC.lines(&indexes.arabic), ["البيروني، ١:٢", "ابن خلدون، ١:١"]);
}

#[test]
fn a_problem_can_be_matched_or_printed() {
    let indexes = build(&Book::with_defaults(vec![mark(&["Cairo"], 1, 1), mark(&[" "], 1, 2)]));
    assert_eq!(indexes.problems, [Problem::BlankMark(1)]);
    assert_eq!(indexes.problems[0].to_string(), "mark 1 has a blank heading");
}

#[test]
fn a_slip_in_a_declared_name_is_reported() {
    let mut book = Book::with_defaults(vec![mark(&["احمد شوقي"], 1, 1)]);
    book.variants.push(Variants { spellings: strings(&["Shawqi, Ahmad", "أحمد شوقي"]) });

    let slip = Problem::NearMiss {
        marked: "احمد شوقي".into(), declared: strings(&["أحمد شوقي"])
    };
    assert_eq!(build(&book).problems, [slip]);
}

#[test]
fn a_blank_spelling_is_left_out_and_reported() {
    let mut book = Book::with_defaults(vec![mark(&["Ibn Sina"], 1, 1), mark(&["ابن سينا"], 1, 2)]);
    book.variants.push(Variants { spellings: strings(&["", "Ibn Sina", "ابن سينا"]) });

    let indexes = build(&book);
    assert_eq!(ENGLISH.lines(&indexes.english), ["Ibn Sina (ابن سينا), 1:1–2"]);
    assert_eq!(indexes.problems, [Problem::BlankSpelling(0)]);
}

#[test]
fn a_reference_crosses_scripts_or_is_reported() {
    let mut book = Book::with_defaults(vec![mark(&["بغداد"], 1, 8), mark(&["Basra"], 1, 9)]);
    book.cross_references = vec![
        refer(&["Iraq"], &["بغداد"]),
        refer(&["Iraq"], &["Basra"]),
        refer(&["Iraq"], &["Kufa"]),
        refer(&["بغداد"], &["Basra"]),
    ];

    let indexes = build(&book);
    assert_eq!(
        ENGLISH.lines(&indexes.english),
        ["Basra, 1:9", "Iraq. See Basra; بغداد in the Arabic index"]
    );
    assert_eq!(ARABIC.lines(&indexes.arabic), ["بغداد، ١:٨. انظر أيضًا Basra في الفهرس الإنجليزي"]);
    assert!(matches!(
        indexes.problems[..],
        [Problem::BrokenReference { position: 2, fault: Fault::MissingTarget, .. }]
    ));
}

#[test]
fn every_kind_is_printed_in_both_scripts() {
    let on_45 = |kind| Mark { kind, ..mark(&["Cairo"], 1, 45) };
    let mut book = Book::with_defaults(vec![
        passage(&["Cairo"], Kind::Ordinary, 1, 10, 20),
        passage(&["Cairo"], Kind::Main, 1, 14, 15),
        on_45(Kind::Table),
        passage(&["Cairo"], Kind::Note(Some(3)), 2, 60, 61),
        passage(&["Cairo"], Kind::Figure, 2, 88, 89),
    ]);
    book.marks.extend([None, Some(3), Some(4), Some(5), Some(7)].map(|n| on_45(Kind::Note(n))));
    book.variants.push(Variants { spellings: strings(&["Cairo", "القاهرة"]) });

    let indexes = build(&book);
    assert_eq!(
        ENGLISH.lines(&indexes.english),
        ["Cairo (القاهرة), 1:10–13, 1:*14–15*, 1:16–20, 1:45t, 1:45n, 1:45nn3–5, 1:45n7, \
          2:60–61n3, 2:88–89f"]
    );
    assert_eq!(
        ARABIC.lines(&indexes.arabic),
        ["القاهرة (Cairo)، ١:١٠–١٣، ١:*١٤–١٥*، ١:١٦–٢٠، ١:٤٥ج، ١:٤٥ح، ١:٤٥ح٣–٥، ١:٤٥ح٧، \
          ٢:٦٠–٦١ح٣، ٢:٨٨–٨٩ش"]
    );
}

#[test]
fn a_house_can_keep_neighbouring_pages_apart() {
    let book = Book::with_defaults(vec![mark(&["Cairo"], 1, 12), mark(&["Cairo"], 1, 13)]);
    let rules = HouseRules { joins_neighbours: false, ..standard() };
    let indexes = build_with(&book, &rules);
    assert_eq!(ENGLISH.lines(&indexes.english), ["Cairo, 1:12, 1:13"]);
}

#[test]
fn a_backward_passage_marks_its_ends_and_is_reported() {
    let indexes = build(&Book::with_defaults(vec![passage(&["Cairo"], Kind::Main, 1, 20, 18)]));
    assert_eq!(ENGLISH.lines(&indexes.english), ["Cairo, 1:*18*, 1:*20*"]);
    assert_eq!(indexes.problems, [Problem::BrokenPassage(0)]);
}

#[test]
fn a_house_can_limit_the_levels() {
    let mut book = Book::with_defaults(vec![
        mark(&["Cairo", "gates"], 1, 10),
        mark(&["Cairo", "gates", "Bab Zuwayla"], 1, 11),
    ]);
    book.cross_references.push(refer(&["walls"], &["Cairo", "gates", "Bab Zuwayla"]));

    let mut rules = standard();
    assert_eq!(rules.max_levels, None);
    rules.max_levels = Some(2);
    let indexes = build_with(&book, &rules);
    assert_eq!(
        ENGLISH.lines(&indexes.english),
        ["Cairo", "  gates, 1:10–11", "walls. See Cairo: gates"]
    );
}
