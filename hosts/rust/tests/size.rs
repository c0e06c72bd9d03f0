use stet_fihris::{build_indexes, Book, HouseRules, Variants};
use typesetter::{mark, refer, strings};

/// About the size of a biographical dictionary in fifty volumes.
#[test]
fn twenty_thousand_names_with_300_000_marks() {
    const NAMES: u32 = 20_000;
    let mut book = Book::with_defaults(vec![]);
    for n in (0..NAMES).map(|n| n * 7919 % NAMES) {
        let english = format!("al-Rāzī {n}");
        let latin = format!("Rhazes {n}");
        let arabic = format!("الرَّازي {n}");
        for page in 1..=5 {
            book.marks.push(mark(&[&latin], n % 50, 2 * page));
            book.marks.push(mark(&[&arabic], n % 50, 2 * page + 1));
            book.marks.push(mark(&[&english, "works"], n % 50, 11 + page));
        }
        book.variants.push(Variants { spellings: strings(&[&english, &latin, &arabic]) });
        book.cross_references.push(refer(&[&arabic], &[&format!("Rhazes {}", (n + 1) % NAMES)]));
    }

    let indexes = build_indexes(&book, &HouseRules::standard().unwrap()).unwrap();
    assert_eq!(indexes.problems, []);
    assert_eq!(indexes.english.len(), 2 * NAMES as usize);
    assert_eq!(indexes.arabic.len(), NAMES as usize);
    for (n, entry) in indexes.arabic.iter().enumerate() {
        assert_eq!(entry.heading, format!("الرَّازي {n}"));
        let runs: Vec<_> = entry.pages.iter().map(|run| (run.first, run.last)).collect();
        assert_eq!(runs, [(2, 16)]);
        assert_eq!(entry.references.len(), 2);
    }
}
