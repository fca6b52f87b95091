{
  "en": {
    "numbers": [
      "zero", "one", "two", "three", "four",
      "five", "six", "seven", "eight", "nine",
      "ten", "eleven", "twelve", "thirteen", "fourteen",
      "fifteen", "sixteen", "seventeen", "eighteen", "nineteen",
      "twenty", "twenty-one", "twenty-two", "twenty-three", "twenty-four",
      "twenty-five", "twenty-six", "twenty-seven", "twenty-eight", "twenty-nine",
      "thirty", "thirty-one", "thirty-two", "thirty-three", "thirty-four",
      "thirty-five", "thirty-six", "thirty-seven", "thirty-eight", "thirty-nine",
      "forty", "forty-one", "forty-two", "forty-three", "forty-four",
      "forty-five", "forty-six", "forty-seven", "forty-eight", "forty-nine",
      "fifty", "fifty-one", "fifty-two", "fifty-three", "fifty-four",
      "fifty-five", "fifty-six", "fifty-seven", "fifty-eight", "fifty-nine",
      "sixty", "sixty-one", "sixty-two", "sixty-three", "sixty-four",
      "sixty-five", "sixty-six", "sixty-seven", "sixty-eight", "sixty-nine",
      "seventy", "seventy-one", "seventy-two", "seventy-three", "seventy-four",
      "seventy-five", "seventy-six", "seventy-seven", "seventy-eight", "seventy-nine",
      "eighty", "eighty-one", "eighty-two", "eighty-three", "eighty-four",
      "eighty-five", "eighty-six", "eighty-seven", "eighty-eight", "eighty-nine",
      "ninety", "ninety-one", "ninety-two", "ninety-three", "ninety-four",
      "ninety-five", "ninety-six", "ninety-seven", "ninety-eight", "ninety-nine"
    ],
    "scales": [
      {"value": 100, "word": "hundred"},
      {"value": 1000, "word": "thousand"},
      {"value": 100000, "word": "lakh"},
      {"value": 10000000, "word": "crore"}
    ],
    "point": "point",
    "minus": "minus",
    "abbreviations": ["Dr.", "Mr.", "Mrs.", "Ms.", "Prof.", "Smt.", "Rs.", "e.g.", "i.e."],
    "before_numbers": ["No."],
    "symbols": {"+": "plus", "%": "percent", "°": "degrees"},
    "between_numbers": {"/": "by", "-": "to", "–": "to"},
    "ordinals": {
      "1st": "first", "2nd": "second", "3rd": "third", "4th": "fourth",
      "5th": "fifth", "6th": "sixth", "7th": "seventh", "8th": "eighth",
      "9th": "ninth", "10th": "tenth", "11th": "eleventh", "12th": "twelfth",
      "13th": "thirteenth", "14th": "fourteenth", "15th": "fifteenth", "16th": "sixteenth",
      "17th": "seventeenth", "18th": "eighteenth", "19th": "nineteenth", "20th": "twentieth",
      "21st": "twenty-first", "22nd": "twenty-second", "23rd": "twenty-third", "24th": "twenty-fourth",
      "25th": "twenty-fifth", "26th": "twenty-sixth", "27th": "twenty-seventh", "28th": "twenty-eighth",
      "29th": "twenty-ninth", "30th": "thirtieth", "31st": "thirty-first", "32nd": "thirty-second",
      "33rd": "thirty-third", "34th": "thirty-fourth", "35th": "thirty-fifth", "36th": "thirty-sixth",
      "37th": "thirty-seventh", "38th": "thirty-eighth", "39th": "thirty-ninth", "40th": "fortieth",
      "41st": "forty-first", "42nd": "forty-second", "43rd": "forty-third", "44th": "forty-fourth",
      "45th": "forty-fifth", "46th": "forty-sixth", "47th": "forty-seventh", "48th": "forty-eighth",
      "49th": "forty-ninth", "50th": "fiftieth", "51st": "fifty-first", "52nd": "fifty-second",
      "53rd": "fifty-third", "54th": "fifty-fourth", "55th": "fifty-fifth", "56th": "fifty-sixth",
      "57th": "fifty-seventh", "58th": "fifty-eighth", "59th": "fifty-ninth", "60th": "sixtieth",
      "61st": "sixty-first", "62nd": "sixty-second", "63rd": "sixty-third", "64th": "sixty-fourth",
      "65th": "sixty-fifth", "66th": "sixty-sixth", "67th": "sixty-seventh", "68th": "sixty-eighth",
      "69th": "sixty-ninth", "70th": "seventieth", "71st": "seventy-first", "72nd": "seventy-second",
      "73rd": "seventy-third", "74th": "seventy-fourth", "75th": "seventy-fifth", "76th": "seventy-sixth",
      "77th": "seventy-seventh", "78th": "seventy-eighth", "79th": "seventy-ninth", "80th": "eightieth",
      "81st": "eighty-first", "82nd": "eighty-second", "83rd": "eighty-third", "84th": "eighty-fourth",
      "85th": "eighty-fifth", "86th": "eighty-sixth", "87th": "eighty-seventh", "88th": "eighty-eighth",
      "89th": "eighty-ninth", "90th": "ninetieth", "91st": "ninety-first", "92nd": "ninety-second",
      "93rd": "ninety-third", "94th": "ninety-fourth", "95th": "ninety-fifth", "96th": "ninety-sixth",
      "97th": "ninety-seventh", "98th": "ninety-eighth", "99th": "ninety-ninth", "100th": "hundredth"
    }
  },
  "hi": {
    "numbers": [
      "शून्य", "एक", "दो", "तीन", "चार",
      "पाँच", "छह", "सात", "आठ", "नौ",
      "दस", "ग्यारह", "बारह", "तेरह", "चौदह",
      "पंद्रह", "सोलह", "सत्रह", "अठारह", "उन्नीस",
      "बीस", "इक्कीस", "बाईस", "तेईस", "चौबीस",
      "पच्चीस", "छब्बीस", "सत्ताईस", "अट्ठाईस", "उनतीस",
      "तीस", "इकतीस", "बत्तीस", "तैंतीस", "चौंतीस",
      "पैंतीस", "छत्तीस", "सैंतीस", "अड़तीस", "उनतालीस",
      "चालीस", "इकतालीस", "बयालीस", "तैंतालीस", "चौवालीस",
      "पैंतालीस", "छियालीस", "सैंतालीस", "अड़तालीस", "उनचास",
      "पचास", "इक्यावन", "बावन", "तिरपन", "चौवन",
      "पचपन", "छप्पन", "सत्तावन", "अट्ठावन", "उनसठ",
      "साठ", "इकसठ", "बासठ", "तिरसठ", "चौंसठ",
      "पैंसठ", "छियासठ", "सड़सठ", "अड़सठ", "उनहत्तर",
      "सत्तर", "इकहत्तर", "बहत्तर", "तिहत्तर", "चौहत्तर",
      "पचहत्तर", "छिहत्तर", "सतहत्तर", "अठहत्तर", "उन्यासी",
      "अस्सी", "इक्यासी", "बयासी", "तिरासी", "चौरासी",
      "पचासी", "छियासी", "सत्तासी", "अट्ठासी", "नवासी",
      "नब्बे", "इक्यानवे", "बानवे", "तिरानवे", "चौरानवे",
      "पचानवे", "छियानवे", "सत्तानवे", "अट्ठानवे", "निन्यानवे"
    ],
    "scales": [
      {"value": 100, "word": "सौ"},
      {"value": 1000, "word": "हज़ार"},
      {"value": 100000, "word": "लाख"},
      {"value": 10000000, "word": "करोड़"}
    ],
    "point": "दशमलव",
    "minus": "माइनस",
    "abbreviations": ["डॉ.", "प्रो.", "कु.", "रु."],
    "before_numbers": ["No."],
    "letters": {
      "A": "ए", "B": "बी", "C": "सी", "D": "डी", "E": "ई", "F": "एफ़", "G": "जी",
      "H": "एच", "I": "आई", "J": "जे", "K": "के", "L": "एल", "M": "एम", "N": "एन",
      "O": "ओ", "P": "पी", "Q": "क्यू", "R": "आर", "S": "एस", "T": "टी", "U": "यू",
      "V": "वी", "W": "डब्ल्यू", "X": "एक्स", "Y": "वाई", "Z": "ज़ेड"
    },
    "symbols": {"+": "प्लस", "%": "प्रतिशत", "°": "डिग्री"},
    "between_numbers": {"/": "बटा", "-": "से", "–": "से"}
  }
}
