fn files_in(text: Str) -> List<Text> {
  reading = read_listing(text)
  expect reading.problems == []
  reading.files.map((path, version) => "{path}={version.size}")
}

fn reported_in(text: Str) -> List<Size> {
  read_listing(text).problems.map(problem => problem.line_number)
}

test "find's columns give a size, a date and a path" {
  files = read_listing("12\t1767225600.5\t./go/a tour.pdf\r\n").files
  expect files.keys() == ["go/a tour.pdf"]
  expect files.values() == [Version { size: 12, modified: "1767225600.5" }]
}

test "a unit is told from the start of a name" {
  expect files_in("1250 MB a.mp4\n1,25 GB b.mp4\n1,250 c.txt\n500 K and R.pdf\n12\tMB notes.txt")
    == ["a.mp4=1250000000", "b.mp4=1250000000", "c.txt=1250", "K and R.pdf=500", "MB notes.txt=12"]
  expect files_in("1,250 M notes\n3.11\t2 MB\n12\t4K") == ["M notes=1250", "3.11=2000000", "4K=12"]
}

test "a listing may be typed by hand" {
  expect files_in("1.5 GB a/b c.iso\n\n  20kB  d\n500 K and R.pdf\n7 MB")
    == ["a/b c.iso=1500000000", "d=20000", "K and R.pdf=500", "MB=7"]
  expect files_in("a\\b.pdf 3 MB\nc d.pdf 4kB\ne.pdf\t5")
    == ["a/b.pdf=3000000", "c d.pdf=4000", "e.pdf=5"]
}

test "the totals that du gives for folders aren't files" {
  expect files_in("5\t./a/x\n9\t./a\n2\t./ab\n4\tempty/\n11\t.") == ["a/x=5", "ab=2"]
  expect files_in("5\t/srv/docs/a/x\n5\t/srv/docs/a\n5\t/srv/docs") == ["a/x=5"]
}

test "absolute paths lose the folder that they share, and relative ones keep it" {
  expect files_in("1 /srv/docs/go/a\n2 /srv/docs/gopher/b") == ["go/a=1", "gopher/b=2"]
  expect files_in("1 /srv/docs/a") == ["a=1"]
  expect files_in("1 /a\n2 /b") == ["a=1", "b=2"]
  expect files_in("1 docs/a\n2 docs/b") == ["docs/a=1", "docs/b=2"]
}

test "dir /s is read in English" {
  text = [
    ` Volume in drive D is DATA`,
    ` Directory of D:\`,
    `01/05/2027  09:15 AM    <DIR>          Go`,
    `               0 File(s)              0 bytes`,
    ` Directory of D:\Go`,
    `01/05/2027  09:16 PM         1,234,567 2 File(s) tour.pdf`,
    `     Total Files Listed:`,
    `               2 Dir(s)  9,000,000 bytes free`,
  ].join("\r\n")
  expect files_in(text) == ["Go/2 File(s) tour.pdf=1234567"]
  expect read_listing(text).files.values()[0].modified == "01/05/2027 09:16PM"
}

test "dir /s is read in Spanish" {
  text = [
    ` El volumen de la unidad C no tiene etiqueta.`,
    ` El número de serie del volumen es: 1A2B-3C4D`,
    ` Directorio de C:\Mis manuales`,
    `05/01/2027  21:15    <DIR>          ..`,
    `05/01/2027  21:15             2.048 LÉEME.txt`,
    `               1 archivos          2.048 bytes`,
    ` Directorio de C:\Mis manuales\Redes`,
    `05/01/2027  09:16 p. m.     1.234.567 guía.pdf`,
    `     Total de archivos en la lista:`,
    `               2 dirs  9.000.000 bytes libres`,
  ].join("\r\n")
  expect files_in(text) == ["LÉEME.txt=2048", "Redes/guía.pdf=1234567"]
}

test "each line that can't be used is reported" {
  reading = read_listing("1 a\n2 ../secrets\ntotal 48\n3 a\n1 a\n99")
  expect reading.files.keys() == ["a"]
  expect reading.problems.map(problem => (problem.line_number, problem.fault))
    == [(2, :unsafe_path), (3, :unreadable), (4, :repeated), (6, :unreadable)]
}

test "the unit of a refused size doesn't become part of the path" {
  text = "1,250 MB Cursos/go.mp4\n300 MB Cursos/c.mp4\n3,412 KB Libros/sql.pdf\n99 TB c.iso"
  expect read_listing(text).files.keys() == ["Cursos/c.mp4"]
  expect reported_in(text) == [1, 3, 4]
}

test "a refused size doesn't become a file's name" {
  text = each("1,250 MB\t2024", "99999999999999\t5", "1,250MB part 2 MB", "1,250 MB")
  expect read_listing(text).files.keys() == []
  expect reported_in(text) == [1]
}

test "a refused size is explained, wherever it is in the line" {
  layout = each("# a.iso", "#\ta.iso", "#\t2027-01-08\ta.iso", "a.iso #", "a.iso\t#", "# a/", "#")
  for size in ["1,250 MB", "1.250GB", "3,412,000 KB", "1,250.5 MB", "1,250M"] {
    expect read_listing(layout.replace("#", size)).problems[0].fault == :unclear_size
  }

  for size in ["99 TB", "10.5 TB", "99999999999999999999 kB", "1.5 bytes"] {
    expect read_listing(layout.replace("#", size)).problems[0].fault == :impossible_size
  }
}

test "a lesson's number doesn't become its size" {
  text = "01 Intro.mp4 700 MB\n700 MB 02 Tipos.mp4\n03 Fin.mp4\t650 MB\nnotas.pdf 2 MB"
  expect read_listing(text).files.keys() == ["02 Tipos.mp4", "03 Fin.mp4", "notas.pdf"]
  expect reported_in(text) == [1]
}

test "an unclear size is called that after a lesson's number too" {
  expect read_listing("01 a.mp4 1,250 MB\n02 b.mp4 1250 MB").problems.map(problem => problem.fault)
    == [:unclear_size, :two_sizes]
}

test "a folder that's mostly unlisted is reported" {
  expect reported_in("200M\t./Manuales/Go\n5.0G\t./Manuales\n5.0G\t.") == [2]
}

fn faults_in(text: Str) -> List<Fault> { read_listing(text).problems.map(problem => problem.fault) }

test "a shortfall has to be over a tenth of the folder, and over 1 MB" {
  expect files_in("90 MB\t./a.pdf\n100 MB\t.") == ["a.pdf=90000000"]
  expect faults_in("89999999\t./a.pdf\n100 MB\t.") == [:unaccounted("", 10_000_001)]
  expect files_in("5 a/x\n1000005 a") == ["a/x=5"]
  expect faults_in("5 a/x\n1000006 a") == [:unaccounted("a", 1_000_001)]
  expect files_in("1.0G\t./a/x.iso\n4.0K\t./a/y\n1.1G\t./a\n1.1G\t.")
    == ["a/x.iso=1073741824", "a/y=4096"]
  expect files_in("5\t./a/x\n4101\t./a\n8197\t.") == ["a/x=5"]
}

test "a folder with nothing listed inside passes for a file, unless it ends in a slash" {
  expect files_in("5 GB a") == ["a=5000000000"]
  expect faults_in(each("5 GB a/", "a\\ 5 GB")) == [:unaccounted("a", 5_000_000_000)]
}

test "a repeated line counts once, and is reported at most once" {
  expect faults_in("5 MB a/x\n5 MB a/x\n5 MB a/\n5 MB a\n10 MB .") == [:unaccounted("", 5_000_000)]
  expect faults_in("5 MB a/x\n5 MB a\n9 MB a") == [:repeated]
}

test "du's dated lines are checked, but a line that's dated in seconds is never a folder's total" {
  expect faults_in("1 MB\t2027-01-08 09:15\t./a/b\n5 MB\t2027-01-08 09:15\t./a")
    == [:unaccounted("a", 4_000_000)]
  expect faults_in("1\t1767225600.5\ta\\b\n5000000\t1767225600.5\ta") == []
}

test "a file that looks like a folder isn't reported if it's dated in seconds, or is from dir" {
  expect files_in("5000000\t1767225600.5\ta\n1\t1767225600.5\ta\\b\\") == ["a=5000000"]

  // The first file's name starts with a space.
  text = [
    ` Directory of D:\Docs`,
    `01/05/2027  09:16 PM  5000000  a`,
    ` Directory of D:\Docs\a`,
    `01/05/2027  09:16 PM        5 x`,
  ].join("\r\n")
  expect faults_in(text) == []
}

test "a folder that's named like a drive stays in find's paths" {
  expect files_in("1\t1767225600.5000000000\tC:/a\n2\t1767225600.5000000000\tC:/b")
    == ["C:/a=1", "C:/b=2"]
}

test "a name from dir keeps the space that it starts with" {
  text = " Directory of D:\\\n01/05/2027  09:16 PM     5  a\n01/05/2027  09:16 PM     5 a"
  expect files_in(text) == [" a=5", "a=5"]
}

test "a name from find with a backslash or a tab is reported, and costs no other file" {
  name = each(`a\b`, `a\b\`, `\a`, `a\`, "\ta", "a\t", "a\tb")
  text = "5\t1767225600.5000000000\t{name}"
  found = read_listing("5\t1767225600.5000000000\ta\n{text}")
  expect found.files.keys() == ["a"]
  expect found.problems == [Problem { line_number: 2, fault: :unusable_name, text }]
}

test "no text makes more files and problems than it has lines" (text: Text, is_dir: Bool) {
  reading = read_listing(if is_dir { "Directory of C:\\\n1 2:3 {text}" } else { text })
  expect reading.files.size + reading.problems.size <= max(1, text.lines().size)
}

test "a saved listing may be UTF-8 or UTF-16" {
  expect decode("1 ñ".bytes) == "1 ñ"
  expect decode(['1', 0, ' ', 0, 0xf1, 0]) == "1 ñ"
  expect files_in(decode([0xff, 0xfe, '1', 0, ' ', 0, 0xf1, 0]) else "") == ["ñ=1"]
  expect decode(['1', ' ', 0xa4]) is none
}

test "a name that starts like one of dir's headings is a file" {
  expect files_in("Directorio de empresas.pdf 3 MB\nVolume 2.pdf 1 MB")
    == ["Directorio de empresas.pdf=3000000", "Volume 2.pdf=1000000"]
}

test "a tab that's typed after a space doesn't put that space in the name" {
  expect files_in("01 Intro.mp4 \t700 MB") == ["01 Intro.mp4=700000000"]
}

test "a size that's in pieces is reported, and so is du's total" {
  line = each("1 250 MB a.mp4", "1 250 000 a.mp4", "700\tMB\ta.mp4")
  expect read_listing(line).files.keys() == [] and reported_in(line) == [1]

  text = "5\t./a\n7\t./b\n12\t.\n12\ttotal"
  expect read_listing(text).files.keys() == ["a", "b"] and reported_in(text) == [4]
}

test "a size in pieces, a unit in its own column and du's total each say how to mend them" {
  faults = faults_in("1 250 MB a\n700\tMB\ta\n700\tMB\t\ntotal 5 MB")
  expect faults == [:spaced_number, :lone_unit, :lone_unit, :grand_total]
  expect faults[0].explanation().contains("Write a size without spaces, as in 1250 MB")
  expect faults[1].explanation().contains("Put a space between the number and its unit")
  expect faults[3].explanation().contains("Remove it, or write ./total if it's a file")
}

test "lines that only resemble those are files" {
  expect files_in("1\t250 MB a.mp4\n500 2024 report.pdf\n500 101.pdf\nLesson 1 250 MB\n12\t./total")
    == ["250 MB a.mp4=1", "2024 report.pdf=500", "101.pdf=500", "Lesson 1=250000000", "total=12"]
  expect files_in("12\t1767225600.5000000000\ttotal") == ["total=12"]
  expect files_in(" Directory of D:\\\n01/05/2027  09:16 PM     12 total") == ["total=12"]
  expect files_in("12\ttotal\n5\ta") == ["total=12", "a=5"]
}

test "some sizes are misread without a word, as README.md warns" {
  expect files_in("a.mp4 1 250 MB") == ["a.mp4 1=250000000"]
  expect files_in("1 250MB a.mp4") == ["250MB a.mp4=1"]
  expect files_in("700 megas a.mp4") == ["megas a.mp4=700"]
  expect files_in("12\t2027-01-08\ttotal") == ["total=12"]
}
