# Notes

## Open questions
None.

## Rules that always hold
1. I hear every instruction that the server accepted, whole and in the order sent, however often the rate changes.
2. If my instruction is interrupted, it goes on from the start of the sentence that I didn't hear to its end.
3. During a silent test period, a trial or a pause, I hear nothing but urgent notices.
4. An urgent notice waits for nothing but earlier urgent notices, and nothing cuts it off. No trial delays one.
5. Once there's a newer progress update, I never hear a sentence of an older one begin.
6. The numbers that I hear are the numbers that were written, each apart from the next.
7. The transcript says what I heard and when, and never has two sentences at once.
8. Splitting my message into sentences loses, adds and reorders no word.
9. A trial begins only once I've heard every instruction sent before it.
10. A trial is called clean only if I heard nothing from its start to its end.
11. However full the server is, each request on a connection that it accepted gets its reply, and I can still end a pause, read a transcript and close a station.
12. A `WAIT` never outlasts a quiet, and never answers for a later participant's session.

## Other rules

### Connections
- Queues and transcripts outlast a lost connection, but not a restart of the server. A program can tell by the `opened` time that `HELLO` returns.
- `HELLO` turns spelling off, and doesn't change what's already queued.
- A connection may be quiet for a minute before `HELLO`, and for any time after it. A program that has only finished sending still gets its replies.
- A rate or a trial's number has to be from 1 to 2^56. A number that's missing or out of range gets `ERR bad_command`, which closes the connection.

### Memory
- With a limit under 64M, the server doesn't listen, and says on standard error that it needs at least 64M. For a `STET_MEMORY` under 16M, Stet's runtime does the refusing. It also exits with 2, and its message names 16M.
- Nothing gets `ERR no_memory` but what README.md lists. A request for a station that has been closed gets `ERR no_station`, even when memory is short.
- What's set aside for a queued sentence is given back by the first request that its station accepts after the sentence has been spoken.

### Order and interruptions
- An urgent notice, a pause or a silent period cuts a sentence off at once. An instruction or a trial lets an update finish its sentence, and the rest of the update comes afterward.
- A newer update also lets an older one finish its sentence, and replaces the rest. An update that's cut off resumes as an instruction does, unless a newer one has come.
- A silent period that `SILENCE ON` begins has no time limit, and outlasts the connection that began it.
- A repeat comes after what's left of its original, and before later instructions. It keeps the original's language.

### Timing and `RATE`
- Every word takes the same time, and so does a spelled letter, or a sign that stands alone and isn't a stop. A sentence's time is rounded up to a whole millisecond, and its words share it equally. There's no gap between sentences.
- When `RATE` cuts a sentence off, the `cut` line has the words that were finished at the old rate, and the `rate` line comes last.

### Trials
- A notice or a pause spoils a trial from its first millisecond, but not in the one when its time is up. A refused notice spoils nothing.
- `SILENCE ON` and `SILENCE OFF` neither spoil nor end a running trial.
- If a notice and a trial end together, the notice comes first in the transcript.

### `WAIT`
- A quiet counts however short it is, as between a `PAUSE` and a `RESUME` in one write. A sentence that's cut off and at once followed by speech, as by `RATE` or a notice, is no quiet.
- A `WAIT BEGIN` or `WAIT END` gets its trial's state even if another program closes the station as the trial ends. It gets `ERR no_trial` if 1,000 more trials are ended in one burst before it can reply.

### Characters and word tables
- A message is read as it looks. Invisible characters, such as direction marks and zero-width spaces, are removed first, apart from a joiner after a letter. A non-breaking or full-width hyphen becomes a plain one.
- Where | stands for a danda, or ० for ॰, it does so in every respect and in every language, and the transcript shows it as it was typed. ० can stand for ॰ in a table's abbreviations too.
- Indian scripts are spelled by syllable.
- What a table's words contain is up to the operator, beyond the checks at startup. No native speaker has checked the Hindi one.

### Where a sentence ends
- A sentence ends at a blank line, at a danda, or at a word that ends in a stop and isn't one of the table's abbreviations. A single line break is a space.
- A word's final dot ends no sentence if the word is in the table's `before_numbers`, as "No." is, and the next begins with a digit. Nor does an initial's, straight after an abbreviation or another such initial. An initial is one capital letter, or the table's name for one, and a dot.
- The rules on where a sentence ends look past the quotes and brackets around a word, but never past a blank line. A stop that stands alone joins the word before it, and doesn't reopen a sentence that has ended.

### Numbers
- Digits of any script are read. Fractions, numbers with a leading zero and those of over 18 digits are read digit by digit.
- Commas are part of a number where they group it as in 1,00,000 or 100,000.
- In every language and mode, two numbers in a sentence are heard with a comma if only spaces and unspoken signs divide them, unless one of those is a comma, a colon, a semicolon or a stop. Urdu's comma and semicolon count too. An ordinal counts as the second number, but not as the first. The comma goes just before the first space after the first number's words, so it takes no time, and the signs stay as written.
- A sign that isn't in the table stays as written. A date's month isn't named, and times of day get no reading of their own.

### Dots and hyphens before a number
- Besides the places that README.md lists, a dot isn't a decimal point straight after an ordinal or another dot. After any currency's sign but ₹, as in $.50, it is one.
- A dot that isn't a point stays as written, and ends no sentence unless a space follows it. It counts as a stop between two numbers, so "₹.500 ₹.200" gets no comma. After a danda and a bracket, as in "(बैठिए।).15", it stays with the sentence that has ended. An opening quote there begins the next sentence, so the dot of “.5” is a point.
- A hyphen or an en dash just before a number is a minus sign, unless it follows a letter, a letter's dot, ॰, a number, a number's sign, another hyphen or a closing bracket. The sign − always is. A number's signs are those such as %, °, ½, a currency's and the marks for feet and inches, whether or not the table names them. + and = aren't, so 5+-3 has a minus.
- If a number in a word has the same hyphen, dash or slash on both sides, with a letter or digit before the first and a digit after the second, neither sign is spoken. Between two numbers, a comma and a space take its place. That holds in every language and mode, for "/" and all of Unicode's dashes. An ordinal's ending isn't part of such a number, so 1st-2nd-3rd is read with "to".
