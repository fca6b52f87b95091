import ./supplied { english, hindi }

test "numbers and signs are read as their neighbors suggest" {
  (written, spoken) = each(
    ("Read line 3.", "Read line three."),
    ("Go to (B12), not B-2.", "Go to (B twelve), not B- two."),
    ("It's 6/60, up and/or down.", "It's six by sixty, up and/or down."),
    ("Use -2.5 or +.75", "Use minus two point five or plus point seven five"),
    ("−1/-2", "minus one/ minus two"),
    ("Wait 2-3s", "Wait two to three s"),
    ("10%-20%", "ten percent to twenty percent"),
    ("The 1st-3RD", "The first to third"),
    ("No.5 and...5", "No. five and... five"),
    ("100 5", "one hundred, five"),
    ("5,5,100", "five, five, one hundred"),
    ("21st or 90th", "twenty-first or ninetieth"),
    ("20,5", "twenty, five"),
    ("Don't use your left-hand side.", "Don't use your left-hand side."),
  )
  expect read_aloud(written, english) == spoken
}

expect read_aloud("पंक्ति ३ को 45° पर पढ़िए।", hindi) == "पंक्ति तीन को पैंतालीस डिग्री पर पढ़िए।"

test "no digit is left for the voice to guess at" (text: Text, mode: Mode) {
  expect not read_aloud(text, english, mode).char_list().any(unicode.is_digit)
}

test "spelling names each letter and digit, and keeps a number's sign and point" {
  expect read_aloud("Code, b12 2nd.", english, :spelling) == "C O D E, B one two, two N D."
  expect read_aloud("-12.5%", english, :spelling) == "minus one two point five percent"
  expect read_aloud("Ez 40 परीक्षा।", hindi, :spelling) == "ई ज़ेड, चार शून्य, प री क्षा।"
}
