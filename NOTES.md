# Notes

## Open questions
None.

## Rules that always hold
1. I hear every instruction that the server accepted, whole and in the order sent, however often the rate changes.
2. If my instruction is interrupted, it goes on from the start of the sentence that I didn't hear to its end.
3. During a silent test period, a trial or a pause, I hear nothing but urgent notices.
4. An urgent notice waits for nothing but earlier urgent notices, and nothing cuts it off. No trial delays one.
5. Once there's a newer progress update, I never hear a sentence of an older one begin.
6. The numbers that I hear are the numbers that were written, each apart from the next.
7. The transcript says what I heard and when, and never has two sentences at once.
8. Splitting my message into sentences loses, adds and reorders no word.
9. A trial begins only once I've heard every instruction sent before it.
10. A trial is called clean only if I heard nothing from its start to its end.
11. However full the server is, each request on a connection that it accepted gets its reply, and I can still end a pause, read a transcript and close a station.
12. A `WAIT` never outlasts a quiet, and never answers for a later participant's session.

## Other rules
- Queues and transcripts outlast a lost connection, but not a restart of the server. A program can tell by the `opened` time that HELLO returns.
- With a memory limit under 64M, the server doesn't listen. It exits with 2, and says on standard error that it needs at least 64M. For a `STET_MEMORY` under 16M, Stet's runtime does the refusing, also with 2, and its message names 16M.
- Nothing gets `ERR no_memory` but what README.md lists. A request for a station that has been closed gets `ERR no_station`, even when memory is short.
- What's set aside for a queued sentence is given back by the first request that its station accepts after the sentence has been spoken.
- Anyone who can reach the address can use any station.
- The operator supplies the word tables, in a file. What their words contain is up to the operator, beyond the checks at startup. No native speaker has checked the Hindi one.
- A pause doesn't hold back urgent notices, since a participant who can't see has no other way to get one.
- When a newer update replaces a half-spoken one, the sentence under way is finished, and the rest is replaced.
- An urgent notice, a pause or a silent period cuts a sentence off at once. An instruction or a trial lets an update finish its sentence, and the rest of the update comes afterward.
- An update that's cut off resumes as an instruction does, unless a newer one has come.
- A silent period that `SILENCE ON` begins has no time limit, and outlasts the connection that began it.
- A repeat comes after what's left of its original, and before later instructions and waiting trials. It keeps the original's language.
- A trial begins exactly when an instruction in its place would. Updates, repeats, and later instructions and trials wait for its end.
- A trial is spoiled by an urgent notice or a pause that begins while it runs, and still runs for its whole time. That includes its first millisecond, but not the one when its time is up. A notice that's refused spoils nothing.
- `SILENCE ON` and `SILENCE OFF` neither spoil nor end a running trial, and its end lifts no pause and no `SILENCE ON`.
- If a notice and a trial end together, the notice comes first in the transcript.
- A trial's number is a message's, so 0 or less is out of range. As with any `ERR bad_command`, a number that's missing or out of range closes the connection.
- `RATE` gives its rate to every queued sentence, whoever sent it, and to its own connection's later messages and repeats. A refused one changes neither.
- It cuts off the sentence under way, unless that's an urgent notice's or would take the same number of milliseconds. The `cut` line has the words that were finished at the old rate, and the `rate` line comes last.
- An urgent notice's sentence under way ends at its old rate, and the rest take the new one.
- An update's sentence that `RATE` cuts off is replaced if a newer update has come. Otherwise it begins again, after any instructions and trials that were waiting for it to end.
- `RATE` ends no pause, silent period or trial, and neither spoils a trial nor changes its length.
- Its number is read as HELLO's is, so one over 2^56 gets `ERR bad_command`.
- HELLO turns spelling off, and doesn't change what's already queued. A tag such as `hi-IN` falls back to `hi`.
- A connection may be quiet for a minute before HELLO, and for any time after it.
- A quiet counts however short it is, as between a `PAUSE` and a `RESUME` in one write. A sentence that's cut off and at once followed by speech, as by `RATE` or a notice, is no quiet.
- A WAIT lasts until the voice is quiet, even if its program has hung up, since a program that has only finished sending must still get its replies.
- So does a `WAIT BEGIN` or `WAIT END`, until its trial or its limit ends it. It gets its trial's state even if another program closes the station as the trial ends. It gets `ERR no_trial` if 1,000 more trials are ended in one burst before it can reply.
- A connection whose station was closed can use it again once anyone reopens it.
- Every word takes the same time, and so does a spelled letter, or a sign that stands alone and isn't a stop. A sentence's time is rounded up to a whole millisecond, and its words share it equally. There's no gap between sentences.
- A sentence ends at a blank line, at a danda, or at a word that ends in a stop and isn't one of the table's abbreviations. A single line break is a space.
- "|" counts as a danda in every respect and in every language. The transcript shows it as it was typed.
- Straight after a Devanagari letter or its marks, ० counts as ॰ in every respect and in every language, and so it does in a table's abbreviations. The transcript shows it as it was typed.
- A word's final dot ends no sentence if the next word begins with a lowercase letter, or if the word is in the table's `before_numbers`, as "No." is, and the next begins with a digit.
- Nor does an initial's, straight after an abbreviation or another such initial. An initial is one capital letter, or the table's name for one, and a dot.
- These rules look past the quotes and brackets around a word, but never past a blank line. A stop that stands alone joins the word before it, and doesn't reopen a sentence that has ended.
- A message is read as it looks. Invisible characters, such as direction marks and zero-width spaces, are removed first, apart from a joiner after a letter. A non-breaking or full-width hyphen becomes a plain one.
- Digits of any script are read. Fractions, numbers with a leading zero and those of over 18 digits are read digit by digit.
- A dot isn't a decimal point straight after a letter or an ordinal's ending, another dot, a closing bracket, % or °, or after one quote that directly follows a letter, a digit, a closing bracket, % or °. It stays as written, and ends no sentence unless a space follows it. After a danda and a bracket, as in "(बैठिए।).15", it stays with the sentence that has ended. An opening quote there begins the next sentence, so the dot of “.5” is still a point.
- A dot straight after ₹ is never a decimal point, and stays as written. It counts as a stop between two numbers, so "₹.500 ₹.200" gets no comma. After any other currency's sign, as in $.50, it is a decimal point.
- A hyphen or an en dash just before a number is a minus sign, unless it follows a letter, a letter's dot, ॰, a number, a number's sign, another hyphen or a closing bracket. The sign − always is.
- So the inner hyphen of "-2.50-0.75" or "-2--1" isn't a minus sign. Text can't settle that, and README.md says what to write instead.
- A number's signs are those such as %, °, ½, a currency's and the marks for feet and inches, whether or not the table names them. + and = aren't, so 5+-3 has a minus.
- Commas are part of a number where they group it as in 1,00,000 or 100,000. So a list such as 100, 200 needs its spaces.
- Two numbers in a sentence are heard with a comma if only spaces and unspoken signs divide them, unless one of those is a comma, a colon, a semicolon or a stop. Urdu's comma and semicolon count too. That holds in every language and mode. An ordinal counts as the second number, but not as the first.
- That comma goes just before the first space after the first number's words, so it takes no time. The signs stay as written.
- If a number in a word has the same hyphen, dash or slash on both sides, with a letter or digit before the first and a digit after the second, neither sign is spoken. Between two numbers, a comma and a space take its place. That holds in every language and mode, for "/" and all of Unicode's dashes. An ordinal's ending isn't part of such a number, so 1st-2nd-3rd is read with "to".
- A sign or an ordinal that isn't in the table is left as written, apart from its digits. A date's month isn't named, and times of day get no reading of their own.
- Indian scripts are spelled by syllable.
