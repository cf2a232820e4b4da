// What a line's date says about the tool that wrote it. There are two questions, and the first is
// the stricter, since it changes how a name is read.

// Whether a line is from the page's own `find` command, which dates it in seconds with ten
// decimals. Its name is then taken just as it's written. A line with any other date may come from
// Windows or from a person, so there a backslash separates folders, and "C:" is a drive.
pub fn is_from_find(date: Str) -> Bool { date.cut('.').1?.size == 10 and is_in_seconds(date) }

// Whether a line is dated in seconds, with however many decimals. `du` doesn't date its lines in
// that way, so the size on such a line is never checked as a folder's total.
pub fn is_in_seconds(date: Str) -> Bool { date.has('.') and date.to_float() is not none }

expect is_from_find("1767225600.5000000000") and not is_from_find("1767225600.5")
expect is_in_seconds("1767225600.5") and not is_in_seconds(each("1767225600", "2027-01-08", ""))
