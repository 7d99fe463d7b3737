// The word lists that tests use.
import ./word_list { WordList }

// A few words, for tests whose readings should be easy to work out by hand.
pub fn small_list(names: [Text] = []) -> WordList {
  words = "ตา ตาก กลม ลม ไป หา หาม เห สี มเหสี โรง แรม โรงแรม ห้อง พัก หาด ป่า ตอง มี ที่ ดี ใกล้ น้ำ"
  WordList.parse(words.replace(" ", "\n") + "\n" + name_lines(names))
}

const sample_bytes: [u8] = embed "../sample/words.txt"

// The file of the sample list, as it is once these names have been saved in it.
pub fn sample_file(names: [Text] = []) -> Text { sample_bytes.utf8_lossy() + name_lines(names) }

pub fn sample_list(names: [Text] = []) -> WordList { WordList.parse(sample_file(names)) }

// The sample, and some short words from a full dictionary that fit the pieces of a word that's cut.
pub fn fuller_list() -> WordList { WordList.parse(sample_file() + "โรง\nแร\nรา\nราย\n") }

fn name_lines(names: [Text]) -> Text { names.map(name => "{name}\tname\n").join("") }
