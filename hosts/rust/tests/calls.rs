use stet_fihris::{build_indexes, Book, Fault, HouseRules, Indexes, Problem, Variants};
use typesetter::{mark, refer, strings, ARABIC, ENGLISH};

fn build(book: &Book) -> Indexes {
    build_indexes(book, &HouseRules::standard().unwrap()).unwrap()
}

#[test]
fn a_name_has_all_its_pages_in_both_indexes() {
    let mut book = Book::with_defaults(vec![
        mark(&["al-Jāḥiẓ"], 1, 9),
        mark(&["الجَاحِظ"], 1, 10),
        mark(&["al-Jāḥiẓ", "on misers"], 2, 11),
    ]);
    book.variants.push(Variants { spellings: strings(&["al-Jāḥiẓ", "الجَاحِظ"]) });

    let indexes = build(&book);
    assert_eq!(ENGLISH.lines(&indexes.english), ["al-Jāḥiẓ (الجَاحِظ), 1:9–10", "  on misers, 2:11"]);
    assert_eq!(ARABIC.lines(&indexes.arabic), ["الجَاحِظ (al-Jāḥiẓ)، ١:٩–١٠، ٢:١١"]);
}

#[test]
fn a_house_can_change_the_standard_rules() {
    let book = Book::with_defaults(vec![mark(&["ابن خلدون"], 1, 1), mark(&["البيروني"], 1, 2)]);
    assert_eq!(build(&book).arabic[0].heading, "ابن خلدون");

    let mut rules = HouseRules::standard().unwrap();
    rules.leading_words.push("ابن".into());
    let indexes = build_indexes(&book, &rules).unwrap();
    assert_eq!(ARABIC.lines(&indexes.arabic), ["البيروني، ١:٢", "ابن خلدون، ١:١"]);
}

#[test]
fn a_problem_can_be_matched_or_printed() {
    let indexes = build(&Book::with_defaults(vec![mark(&["Cairo"], 1, 1), mark(&[" "], 1, 2)]));
    assert_eq!(indexes.problems, [Problem::BlankMark(1)]);
    assert_eq!(indexes.problems[0].to_string(), "mark 1 has a blank heading");
}

#[test]
fn a_slip_in_a_declared_name_is_reported() {
    let mut book = Book::with_defaults(vec![mark(&["احمد شوقي"], 1, 1)]);
    book.variants.push(Variants { spellings: strings(&["Shawqi, Ahmad", "أحمد شوقي"]) });

    let slip = Problem::NearMiss {
        marked: "احمد شوقي".into(), declared: strings(&["أحمد شوقي"])
    };
    assert_eq!(build(&book).problems, [slip]);
}

#[test]
fn a_blank_spelling_is_left_out_and_reported() {
    let mut book = Book::with_defaults(vec![mark(&["Ibn Sina"], 1, 1), mark(&["ابن سينا"], 1, 2)]);
    book.variants.push(Variants { spellings: strings(&["", "Ibn Sina", "ابن سينا"]) });

    let indexes = build(&book);
    assert_eq!(ENGLISH.lines(&indexes.english), ["Ibn Sina (ابن سينا), 1:1–2"]);
    assert_eq!(indexes.problems, [Problem::BlankSpelling(0)]);
}

#[test]
fn a_reference_crosses_scripts_or_is_reported() {
    let mut book = Book::with_defaults(vec![mark(&["بغداد"], 1, 8), mark(&["Basra"], 1, 9)]);
    book.cross_references = vec![
        refer(&["Iraq"], &["بغداد"]),
        refer(&["Iraq"], &["Basra"]),
        refer(&["Iraq"], &["Kufa"]),
        refer(&["بغداد"], &["Basra"]),
    ];

    let indexes = build(&book);
    assert_eq!(
        ENGLISH.lines(&indexes.english),
        ["Basra, 1:9", "Iraq. See Basra; بغداد in the Arabic index"]
    );
    assert_eq!(ARABIC.lines(&indexes.arabic), ["بغداد، ١:٨. انظر أيضًا Basra في الفهرس الإنجليزي"]);
    assert!(matches!(
        indexes.problems[..],
        [Problem::BrokenReference { position: 2, fault: Fault::MissingTarget, .. }]
    ));
}
