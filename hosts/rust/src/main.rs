//! Prints the two indexes of a small book in two volumes.

use stet_fihris::{build_indexes, stet, Book, HouseRules, Kind, Mark, Variants};
use typesetter::{mark, passage, refer, strings, ARABIC, ENGLISH};

fn sample_book() -> Book {
    let name = |spellings: &[&str]| Variants { spellings: strings(spellings) };
    Book {
        marks: vec![
            mark(&["Avicenna"], 1, 12),
            mark(&["ابن سينا"], 1, 13),
            mark(&["Ibn Sina"], 1, 14),
            mark(&["Avicenna", "medicine"], 2, 40),
            mark(&["الغَزَالي"], 1, 30),
            mark(&["Algazel"], 2, 31),
            mark(&["Galen"], 2, 41),
            mark(&["Hunayn ibn Ishaq"], 2, 42),
            mark(&["Ḥunayn ibn Isḥāq"], 2, 44),
            mark(&["الجاحظ"], 1, 7),
            mark(&["بغداد"], 1, 8),
            passage(&["al-Ghazālī"], Kind::Main, 1, 28, 35),
            Mark { kind: Kind::Note(Some(3)), ..mark(&["Avicenna"], 1, 45) },
            Mark { kind: Kind::Note(Some(4)), ..mark(&["ابن سينا"], 1, 45) },
            Mark { kind: Kind::Figure, ..mark(&["بغداد"], 1, 9) },
            Mark { kind: Kind::Table, ..mark(&["Galen"], 2, 43) },
        ],
        variants: vec![
            name(&["Ibn Sīnā", "Ibn Sina", "Avicenna", "ابن سينا"]),
            name(&["al-Ghazālī", "Algazel", "الغَزَالي"]),
            name(&["medicine", "الطب"]),
        ],
        cross_references: vec![
            refer(&["Galen"], &["Avicenna", "medicine"]),
            refer(&["الغَزَالي"], &["Avicenna"]),
            refer(&["Baghdad"], &["بغداد"]),
            refer(&["Averroes"], &["Ibn Rushd"]),
        ],
    }
}

fn main() -> Result<(), stet::CallError> {
    let indexes = build_indexes(&sample_book(), &HouseRules::standard()?)?;
    println!("Index\n{}\n", ENGLISH.lines(&indexes.english).join("\n"));
    println!("الفهرس\n{}\n", ARABIC.lines(&indexes.arabic).join("\n"));
    for problem in &indexes.problems {
        println!("Problem: {problem}");
    }
    Ok(())
}
