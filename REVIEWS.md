# Reviews

Each review describes the page as it was then. Since the second, these have been mended: the first review's bug 1, and the second's bugs 1 and 2 and its fault on a phone. Taking back can no longer lock in more gas, which ends the first review's question 1. On the other questions, the owner has decided that the page stays as README.md describes it.

## 2027-01-09, at 61dc34f

Three bugs, all small. None put a wrong quantity on file, or lost a filing.

Times are US Central, in 2027. "Filed" means that the example was mended and filed at 9 am on Monday, March 1, for Tuesday, at 61,500. "Lakeport" is Lakeport City from Sage Basin.

### Bugs

**1. Holding Space on the File button as a cycle closes files in the next cycle.**

- **Input.** Filed. Set Lakeport to 19,000, balance, and open the review. Just before 1 pm on Monday, with Timely showing, hold Space down on "File this revision", so that the key repeats as a keyboard's does. Let go after 1 pm.
- **Right answer.** Nothing is filed, and the page says why. README.md: if the cycle "closes while the button is down, nothing is filed".
- **What it did.** It filed "No. 2, Evening", at 62,500, though the press began in Timely. Seen in Chromium, and in a page test with `key_down`, `wait_until`, `key_repeat` and `key_up`.

**2. An Undo that's refused after another tab took a filing back loses a step for good.**

- **Input.** Filed. Enter Lakeport as 17,000, then 16,000, then 15,000. Another tab takes back No. 1, and this one misses the news: `meanwhile(tab, false, other => take_back(other, 1))`. Press Undo twice, and then Redo twice.
- **Right answer.** The first Undo may be refused, but the next gives 16,000. README.md says that after taking back, the Undo steps "stay as they are, in other tabs too", and the page says of the refused Undo that "nothing was done".
- **What it did.** Lakeport read 15,000 (refused), 17,000, 15,000 and 15,000. Neither Undo nor Redo can reach the draft with 16,000 again. Seen only in a page test. In Chromium, a frozen tab and one in the back/forward cache both caught up in time.

**3. After the browser is killed, the page blames another tab for erasing the day.**

- **Input.** With one tab open: Filed. Start Wednesday, and start over with an empty form. A second later, kill Chromium with SIGKILL. Open it on the same profile, and visit the page.
- **Right answer.** The empty Tuesday, with no warning, since there was no other tab and nothing was lost.
- **What it did.** It showed the right day, under a warning that stays until it's dismissed: "Another tab has erased Tuesday, March 2, 2027, and started it afresh. This is the new one." Seen in both of two tries.

### For the owner to decide

README.md names each of these. I tried them, and each could hurt a shipper.

1. **Should the question warn that taking back will lock in more gas?** Filed, and Lakeport filed at 1,800 as No. 2. At 6 pm on Tuesday, 975 has flowed to Lakeport. Taking back No. 2 makes that 9,750, so 1,800 can never be filed again. The question doesn't mention it.
2. **Should a filing be past taking back 15 hours before its gas moves?** Filed, and Lakeport filed at 21,000 at 5:58 pm on Monday. At 6:01 pm the page refuses: "Gas already counts as flowed". The ticket allows it on any open day. This is README.md's open question.
3. **Should setting the clock back reopen a closed day?** Filed. After Tuesday has closed, set the device's clock to Monday noon and reload. No. 1 can be taken back, and Tuesday then has "Nothing filed".
4. **Is it all right that the page can forget what has flowed?** It does when you start over after moving on by hand, when you start today late, and when a saved day can't be read. In the last case the warning went once I changed the draft, the day then said "Nothing filed", and Lakeport filed at 0 though 6,750 had flowed.
5. **Should a tab with unsaved work still file, once another tab has saved that day?** Mine filed Lakeport at 100 in Timely, after the other had moved on to Intraday 3, where 9,750 had flowed. It says "filed, but your latest work isn't saved", and can never save it. If the other tab erases the day instead, an unsaved filing goes too, and the notice doesn't mention it.
6. **Is it all right that two tabs saving at one instant lose a change in silence?** When I forced that in Chromium, an entry was lost ten times in ten. A person could hardly do it by hand.
7. **Should contracts have an hourly limit, and small deliveries pay fuel?** All 61,500 can be filed for the last 11 hours of a day. From Salt Dome to Elk River Power, 90 Dth pays no fuel, where 9,000 pays 50.

### What else I tried, and found sound

I read the rules, the storage code and the form's views, and then used page tests and the built site in Chromium.

- **Questions:** midnight passing, or another tab starting tomorrow, while Start is being asked; Cancel afterward; Ctrl+Z under a question.
- **Doing it twice:** double clicks on Take back and on Remove, and on "Take it back" with the File button right beneath it.
- **Entries:** one half typed as 6 pm passes, edits that reorder a sorted table, and limits of 0, -1, 1,000,000 and full-width digits.
- **Cuts:** in Intraday 2, above and below what has flowed, and one of them applied, filed, downloaded and taken back.
- **Storage:** killing the browser after filing and after taking back, a saved day cut short, and Chromium's storage really filled.
- **Size:** 100 deliveries at up to 999,999, and 40 days of 100 deliveries with five filings each, where taking one back took about 0.1 s.
- **The rest:** 450 random steps, and pictures at 360 and 1280 px. I tried no other browser, and no real phone.

## 2027-01-09, second review, at 06bb5cc

Three more bugs, and two faults in how the page looks. None lost a filing, or filed an unbalanced request. I saw each in the built site, in Chromium. The code hasn't changed since the review above, so its bugs and questions are still open. Times, "Filed" and "Lakeport" are as there.

### Bugs

**1. Revising one delivery adds a unit to what has flowed on another, and then the revision can't be taken back.**

- **Input.** Mend the example, set Fairview Town to 10,000, balance, and file at 9 am on Monday, at 65,500. At 9:30 am on Tuesday, in Intraday 1, lower Lakeport to 9,000, balance, and file No. 2. At 10:05 am, in Intraday 2, press Take back.
- **Right answer.** The question is asked, and a yes leaves No. 1 standing. No. 2 only lowered a delivery, so no gas would be undone, and the ticket allows it. Fairview has flowed 3,750, which is exactly 9/24 of the 10,000 that both filings ask for. That's what the page shows if No. 2 is never filed.
- **What it did.** It refused: "Gas already counts as flowed under No. 2, so nothing was taken back." It showed 3,751 as flowed to Fairview, and wouldn't accept a revision to 3,750.
- **How often.** With Fairview at the example's 6,000, the same steps bring up the question. But by my arithmetic, half of the multiples of 100 up to 20,000 gain a unit in this way, and one such delivery is enough. The claims allow it, as does README.md's "rounded up to a whole unit", but nothing tells a shipper that a revision affects a delivery that it leaves alone.

**2. A mistyped limit is turned down, and the same press applies a different cut.**

- **Input.** Mend the example, and open Trial cutback. In "could carry only", replace 32,640 with `40.000` or `40,00`, and go straight to a click on "Apply this cut to my request".
- **Right answer.** The request stays as it is, as the page itself says. The shipper had just replaced the old limit, and 40,000 would cut only 800.
- **What it did.** It cut 8,160, to the old limit: Fertilizer Works went from 6,000 to 0, and Glassworks from 4,800 to 2,640. It showed both "That wasn't a quantity, so nothing changed" and "The cut is in your request". Undo puts it back.

**3. A request that's already on file is marked "Changes not filed", and files again.**

- **Input.** Filed. Remove Lakeport, and don't file. At 6:05 pm on Monday, press "Bring it back at 3,750", and enter 18,000 for it. Every quantity, contract, priority and receipt is now as filed, though Lakeport is in the last row.
- **Right answer.** "On file". README.md says that the File button won't file a request "that's already on file".
- **What it did.** The list said "Changes not filed", and the review offered "File this revision", with no change listed. It filed No. 2, with the same seven deliveries as No. 1.

### Faults in how it looks

- **On a phone, "Review it for filing" leaves the File button out of sight.** At 390 by 800, mend the example and tap it. The File button is then 1,175 px above the screen. What shows is the table's last rows and a green "Every check passes", with no button and no word that nothing is filed yet.
- **In high-contrast mode, parts of the page vanish.** With `forced-colors: active` emulated, the shown day's date in the list is white on white, or black on navy in dark mode. The trial's bar and its handle aren't drawn, under "Drag to change the limit". In light mode, the map's sources and outlets are named in near-white on white.

### For the owner to decide

README.md names both of these, and the review above didn't list them.

1. **Should a filing that was made under a wrong clock lock the day, even once it's taken back?** Filed. With the clock at 6 pm on Tuesday, file Lakeport at 19,000. Correct the clock to 10 am on Monday, reload, and take back No. 2. Tuesday stays in Intraday 3, with 9,750 flowed to Lakeport, and No. 1 can't be taken back. The only way out is to start over, which erases every later day too.
2. **Should the page say when an earlier release's tab has filed something that it ignores?** I stood in for that tab by writing its storage key. Once the new page had saved, a No. 2 at 62,500 under the old key was never shown or mentioned, and Tuesday stayed "On file" at 61,500.

### What else I tried, and found sound

- **The figures, against a model written apart from the code:** nine random requests, each cut, revised and filed in all five cycles. About 3,300 comparisons of fuel, flows on the map, cuts, totals, the CSV and what has flowed (rounded as README.md says) all agreed.
- **Doing it twice:** double clicks and taps on the mends, Review, File, Discard, Apply, Add, and the questions for moving on, starting a day and starting over, at four screen sizes. Enter held on a cycle, Next day, Take back and Remove.
- **Storage:** site data blocked from the start, and the browser killed just after filing, moving on, or erasing days that an earlier run had saved. Only the false notice of bug 3 in the review above came up.
- **Two real tabs:** the ticket's case 5, an entry or a trial while the other tab edits, and two first visits that open different dates.
- **Places and dates:** German, Arabic, Thai and Persian browsers, zones from UTC-11 to UTC+14, and the day that's opened at both changes of daylight saving, at New Year and on February 29.
- **The rest:** editing and removing on a table's last page, Ctrl+Z in a dialog, the slider by keyboard, dark mode and 320 px. I tried no other browser, no real phone and no screen reader.
