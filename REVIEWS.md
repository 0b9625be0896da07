# Reviews

## 2027-01-09, at 08a8d85

I drove the built page in Chromium, and read its downloads. I tried lists of choices against codes, findings, matches and fresh exports; odd names, quotes, signs and numbers; pasting a sheet twice; two tabs; a reload; full storage; and a phone's width. The largest surveys were 1,500 interviews of 250 questions, 150 codes and choices, and 36,000 items to visit, and no step took over about 3 seconds. I didn't try it offline, on paper, or after killing the browser.

No proved rule broke. On 60 random surveys, the answers, statuses and choices' columns agreed with a model of my own, the counts added up, and "nothing new" only turned `missing` into `declined`.

Below, exports are CSV with a ` / ` between rows, and there are no rules unless they're given.

### Bugs, worst first

**1. After a fresh export, a match, a list of choices or an untick moves to another question, with no warning.**
- Input: version 1 is `id,Q4 other / A,yam`, and version 2 is `id,अन्य / B,taro`. In Match, choose अन्य for "Q4 other". Then paste `id,other,Q4 other / A,gas,yam` as version 1.
- Right: B's "taro" stays under "Q4 other". Both of the matched columns are still there with the same names, and nobody joined अन्य to "other".
- It did: the dataset has B's "taro" under "other", and B is `absent` under "Q4 other". Match has no warning or suggestion. If the new column is "Q2 other" instead, the match is dropped, and Match suggests joining अन्य to "Q2 other".
- A list does the same. With version 1 alone, list `yam` for "Q4 other", and paste the same fresh export. README.md says that a list stays with its question, so A should have 1 under `Q4 other/yam`. That column is gone, and A has 0 under `other/yam`.
- So does an untick. With `id,Q4 other / A,`, untick "Q4 other" under Return visits, and paste `id,other,Q4 other / A,,`. A should be asked "other" alone. It's asked "Q4 other" alone, so a missing answer is left off the list.
- Removing a version can do it too. The versions have the questions "Q4 other"; "Q2 other" and "Q4 other"; and "Q7 other". List `yam` for "Q4 other", and remove version 1. "Q4 other" is still in the dataset, but the list is now on "Q7 other".

**2. A rule's `.5` is taken for 5.**
- Input: `id,land,why / A,0.5, / B,5,`, with `ask why if land = .5`.
- Right: A's why is `missing` and B's is `skipped`, or else the rule is a mistake, as `land > .5` is. README.md calls any other sign before a value a mistake.
- It did: A's is `skipped` and B's is `missing`, with no warning. `!=` and `has` take it for 5 too. So do `= −5` and `= –5`, with a word processor's minus or dash, which the answer 5 meets and -5 doesn't.

**3. Amounts in two currencies are joined without a yes.**
- Input: version 1 is `id,remittance ($) / A,100`, and version 2 is `id,remittance (₹) / B,13000`.
- Right: two questions, or at least a warning. README.md says that matching ignores case, punctuation and numbering, and a currency is none of those.
- It did: one column, "remittance ($)", with 100 and 13000. Match has no warning or suggestion.

**4. A list's columns leave the dataset while its question is still there.**
- Input: version 1 is `id,crops / A,rice`, and version 2 is `id,bali / B,maize`. List `rice, maize` for bali, and in Match choose bali for crops. The file now has `crops/rice` and `crops/maize`. Then paste `id,crops / B,maize` as version 2.
- Right: both columns stay. README.md says that a list stays with its question through a match and a fresh export, and crops never left the dataset.
- It did: both columns are gone, and the page says that bali's list is "Waiting until this question is back in the dataset".

### For the owner to decide

These follow the ticket or README.md as written, but could hurt a user. I saw each one.

1. **Should a choice get a 1 for being part of another choice?** `has` looks for words, so a count can be too high with no sign of it.
   - With Kobo's own spelling and no codes, the answer `rice_bean sweet_potato` has 1 under `crops/rice` and `crops/potato`. That's close to the "ricebean" that the ticket set out to avoid.
   - It happens with codes too, in a version that has no code for that choice. With `1 means rice, 2 means bean, 3 means sweet potato`, "1 2" has 1 under `crops/rice bean`, and "3" has 1 under `crops/potato`. The same answers have 0 in a version that adds codes for those two.
   - With `1 means rice, 3 means rice bean`, a finding typed as "rice bean" has 1 under `crops/rice`, and `ask kg if crops has rice` sends the team back. The coded "3" looks the same in the dataset, and has 0.
2. **Should a list follow the number when that's all that tells two questions apart?** If a fresh export renumbers "Q2 other" and "Q4 other" as "Q4 other" and "Q6 other", the list for the old Q4 goes to the old Q2, with no warning.
3. **Should there be a warning if a listed code means different things?** Where 1 is rice in one version and maize in another, `crops/1` counts both. A version with no codes has 0 there for "rice".
4. **Should a refusal be a row of 0s?** With `98 means refused`, the answer 98 has 0 under every crop, like a household that grows none of them.
5. **Should quotes in a list of choices be refused?** Rules take `"rice, red"` as one value. As a list, it gives the columns `crops/"rice` and `crops/red"`.
6. **Should findings.csv be accepted as a filled sheet?** It is, and it replaces the answer "-2 goats" with "'-2 goats".
7. **Should a pasted cell be allowed to begin with a quote?** Between tabs, `"Ram" said no` is a mistake on its line, and there are no results until it's edited.

These limits are as README.md gives them, and the owner has accepted them before: a 98 passes `edu >= 2`, "98,000" has the code 98, a region called NA is blanked, and "1.5 litre jars" joins "2.5 litre jars" with no warning.

## 2027-01-09, a second look, at 955f4a5

The code hasn't changed since the review above, so its bugs and questions still stand. I drove the built page in Chromium, where that review didn't look: long Nepali names with many rules, signs and keywords inside names and values, blank marks, opening files, paper, no network, and a killed browser. Exports are written as above.

These held:
- With the server stopped, the page opened and gave its dataset, and it opened again after the browser was restarted. A finding survived killing the browser ten seconds later.
- The visits printed as a PDF, of 18 pages for 120 households, black on white even in dark mode.
- Files with CR or CRLF, or a byte-order mark, were read. Those cut short, in Latin-1, or in UTF-16 with its mark got a warning or were refused.
- 150 random exports, with commas, semicolons or tabs and awkward quotes, came back entry for entry. After 347 random choices in Match, the dataset's file agreed with Match's table.
- Nothing stopped the page: not 109 surveys of odd names, codes and values, nor another tab shrinking or breaking the project under each stage. I saw no proved rule break.

### Bugs, worst first

**1. With questions' full wording as the names, the page freezes for seconds at each key, and naming a version takes two minutes.**
- Input: three versions, each with `id`, 150 questions and only 10 interviews, whose answers are all 1. For N from 1 to 150, the names are `QN. तपाईंको परिवारले गएको वर्षमा कति जग्गामा खेती गर्नुभयो N?`. Each version has 100 lines of rules: `in Q1: 1 means yes, 2 means no` and `ask Q2 to Q3 if Q1 = yes`, and the same for Q4, Q7 and so on. Type "Pilot round Sindhuli" under "Name of this version", at a key every 0.15 s.
- Right: the name keeps up with the typing, as it does with the same exports and no rules, which open in 0.4 s. Survey apps often export the wording, and this is a small survey.
- It did: the name took 124 s. One key in the export took 6 s, and opening the page took 10 s. With 250 such questions, each key and each opening took 18 s.
- Short names are slow too once there are many interviews. With 1,500 interviews of 250 questions and 83 `ask` rules in each version, a name of that length took 50 s.

**2. A `#` in a value drops the rest of the line, with no warning.**
- Input: `id,seed / A,1 / B,2`, with `in seed: 1 means Khumal #4, 2 means Khumal #8`.
- Right: A has "Khumal #4" and B has "Khumal #8", or else the line is a mistake. Neither README.md nor the page's help says that `#` begins a comment.
- It did: A has "Khumal" and B has "2". The page doesn't read back `in` lines, so nothing beside the rules shows it.
- A condition is cut too. With `id,seed,why / A,Khumal #4, / B,Khumal #8,` and `skip why if seed has Khumal #4`, B's why should be `missing`. It's `skipped`, so it's left off the visits. The only sign is the read-back, "Skip why if seed includes Khumal."

**3. A rule that gives a column's whole name can be applied to two other columns, with no warning.**
- Input: `id,sells,fruit,vegetables,fruit and vegetables / A,no,,,`, with `ask fruit and vegetables if sells = yes`.
- Right: "fruit and vegetables" is `skipped`, and the other two are `missing`, since README.md says that a rule can name a column by its whole name. Or else the rule is a mistake, as other names that could mean several columns are.
- It did: the opposite. Two missing answers are `skipped`, and the team is sent to ask the one that was rightly skipped. Quotes around the name mend it, but the read-back is the same both ways: "Ask fruit and vegetables only if sells is yes."

### For the owner to decide

README.md allows these or is silent on them, but they could hurt a user. I saw each one.

1. **Should a blank mark erase a household's id?** With `id,age,goats / 98,99,1 / 99,30,`, add 99 to the marks, as many surveys would. Household 99 then has no id in the dataset, is "No id (line 3)" in the visits, and has its finding set aside. Unify digits lists only the age. Codes, by contrast, never change an id.
2. **Should a mistyped code count as another answer?** With `in crop: 1 means rice, 2 means maize` and `ask kg if crop = 2`, the answers "2." and "२" with an invisible joiner after it make a blank kg `skipped`. There's no warning if anyone else answered 2. Without the `in` line, kg is `undecided`, with a warning.
3. **Should a column of initials become yes and no?** In `id,language,why / A,N, / B,N, / C,T,`, N for Nepali is "no" in the dataset. Unify digits lists it, but has no way to turn it off.
4. **Should the warning about a `skip` rule cover an answer that's off the path?** Take `id,farms,sells,price / A,no,no,`, with `ask sells if farms = yes` and `skip price if sells = no`. Price is `missing`, with the reason "Should have been asked, because sells should have been skipped", and no warning. README.md gives one only where sells is blank.
5. **Should an old sheet override a newer export?** Download the visits while A's answer is blank, paste a fresh export in which it's 9, and then paste the sheet with 5. The dataset has 5, with no warning. A finding that's recorded before the fresh export is set aside instead.
6. **Should the copied message name the version?** Where two versions each have a household 1 in ward 4, it says "1 – Ask a" and "1 – Ask b", as if they were one. "No id (line 3)" doesn't say which export either. The paper and the download do.
7. **Should `in` lines be read back, or warn of a code that nobody gave?** `in fuel: 1 means wood, 2 or 3 means gas` is accepted, and leaves 2 and 3 as they are. `'1' means yes` does nothing either.
8. **Should `=` ignore punctuation that carries the meaning?** The answer A meets `= A-`, and both 1.2 and 1-2 meet `= 1/2`, with no warning.
9. **Should "household" be guessed as the id ahead of "id"?** With `id,household,x / A,5, / B,,1`, A is known as 5, and B's blank household isn't counted as missing. It shows in the choice of column under the export.

## Since these reviews

The owner's ticket of 2027-01-09 settled them. The first review's bugs 1, 3 and 4 are fixed, and so are the second's 1 and 2, along with choices that have underscores, the sheet's apostrophe and household 99. The two bugs that are left, and the questions that were settled as the page behaves, are under Limits in README.md.
