# Reviews

## 2027-01-09, at 08a8d85

I drove the built page in Chromium, and read its downloads. I tried lists of choices against codes, findings, matches and fresh exports; odd names, quotes, signs and numbers; pasting a sheet twice; two tabs; a reload; full storage; and a phone's width. The largest surveys were 1,500 interviews of 250 questions, 150 codes and choices, and 36,000 items to visit, and no step took over about 3 seconds. I didn't try it offline, on paper, or after killing the browser.

No proved rule broke. On 60 random surveys, the answers, statuses and choices' columns agreed with a model of my own, the counts added up, and "nothing new" only turned `missing` into `declined`.

Below, exports are CSV with a ` / ` between rows, and there are no rules unless they're given.

### Bugs, worst first

**1. After a fresh export, a match, a list of choices or an untick moves to another question, with no warning.**
- Input: version 1 is `id,Q4 other / A,yam`, and version 2 is `id,अन्य / B,taro`. In Match, choose अन्य for "Q4 other". Then paste `id,other,Q4 other / A,gas,yam` as version 1.
- Right: B's "taro" stays under "Q4 other". Both of the matched columns are still there with the same names, and nobody joined अन्य to "other".
- It did: the dataset has B's "taro" under "other", and B is `absent` under "Q4 other". Match has no warning or suggestion. If the new column is "Q2 other" instead, the match is dropped, and Match suggests joining अन्य to "Q2 other".
- A list does the same. With version 1 alone, list `yam` for "Q4 other", and paste the same fresh export. README.md says that a list stays with its question, so A should have 1 under `Q4 other/yam`. That column is gone, and A has 0 under `other/yam`.
- So does an untick. With `id,Q4 other / A,`, untick "Q4 other" under Return visits, and paste `id,other,Q4 other / A,,`. A should be asked "other" alone. It's asked "Q4 other" alone, so a missing answer is left off the list.
- Removing a version can do it too. The versions have the questions "Q4 other"; "Q2 other" and "Q4 other"; and "Q7 other". List `yam` for "Q4 other", and remove version 1. "Q4 other" is still in the dataset, but the list is now on "Q7 other".

**2. A rule's `.5` is taken for 5.**
- Input: `id,land,why / A,0.5, / B,5,`, with `ask why if land = .5`.
- Right: A's why is `missing` and B's is `skipped`, or else the rule is a mistake, as `land > .5` is. README.md calls any other sign before a value a mistake.
- It did: A's is `skipped` and B's is `missing`, with no warning. `!=` and `has` take it for 5 too. So do `= −5` and `= –5`, with a word processor's minus or dash, which the answer 5 meets and -5 doesn't.

**3. Amounts in two currencies are joined without a yes.**
- Input: version 1 is `id,remittance ($) / A,100`, and version 2 is `id,remittance (₹) / B,13000`.
- Right: two questions, or at least a warning. README.md says that matching ignores case, punctuation and numbering, and a currency is none of those.
- It did: one column, "remittance ($)", with 100 and 13000. Match has no warning or suggestion.

**4. A list's columns leave the dataset while its question is still there.**
- Input: version 1 is `id,crops / A,rice`, and version 2 is `id,bali / B,maize`. List `rice, maize` for bali, and in Match choose bali for crops. The file now has `crops/rice` and `crops/maize`. Then paste `id,crops / B,maize` as version 2.
- Right: both columns stay. README.md says that a list stays with its question through a match and a fresh export, and crops never left the dataset.
- It did: both columns are gone, and the page says that bali's list is "Waiting until this question is back in the dataset".

### For the owner to decide

These follow the ticket or README.md as written, but could hurt a user. I saw each one.

1. **Should a choice get a 1 for being part of another choice?** `has` looks for words, so a count can be too high with no sign of it.
   - With Kobo's own spelling and no codes, the answer `rice_bean sweet_potato` has 1 under `crops/rice` and `crops/potato`. That's close to the "ricebean" that the ticket set out to avoid.
   - It happens with codes too, in a version that has no code for that choice. With `1 means rice, 2 means bean, 3 means sweet potato`, "1 2" has 1 under `crops/rice bean`, and "3" has 1 under `crops/potato`. The same answers have 0 in a version that adds codes for those two.
   - With `1 means rice, 3 means rice bean`, a finding typed as "rice bean" has 1 under `crops/rice`, and `ask kg if crops has rice` sends the team back. The coded "3" looks the same in the dataset, and has 0.
2. **Should a list follow the number when that's all that tells two questions apart?** If a fresh export renumbers "Q2 other" and "Q4 other" as "Q4 other" and "Q6 other", the list for the old Q4 goes to the old Q2, with no warning.
3. **Should there be a warning if a listed code means different things?** Where 1 is rice in one version and maize in another, `crops/1` counts both. A version with no codes has 0 there for "rice".
4. **Should a refusal be a row of 0s?** With `98 means refused`, the answer 98 has 0 under every crop, like a household that grows none of them.
5. **Should quotes in a list of choices be refused?** Rules take `"rice, red"` as one value. As a list, it gives the columns `crops/"rice` and `crops/red"`.
6. **Should findings.csv be accepted as a filled sheet?** It is, and it replaces the answer "-2 goats" with "'-2 goats".
7. **Should a pasted cell be allowed to begin with a quote?** Between tabs, `"Ram" said no` is a mistake on its line, and there are no results until it's edited.

These limits are as README.md gives them, and the owner has accepted them before: a 98 passes `edu >= 2`, "98,000" has the code 98, a region called NA is blanked, and "1.5 litre jars" joins "2.5 litre jars" with no warning.
