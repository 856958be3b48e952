// Reads tags and record numbers as the user writes them.
import ./records { Record }
import ./tags { Tag }

pub table Problem | message: LogLine {
  bad_tag         | "a tag is 1 to 1,000 bytes of UTF-8, with no control characters"
  bad_record      | "a record is a whole number from 0 to 18446744073709551615"
}

pub fn parse_tag(bytes: [u8]) -> Tag { tags.parse(bytes) else fail Problem.bad_tag }
pub fn parse_record(digits: [u8]) -> Record { digits.to_u64() else fail Problem.bad_record }
