# Reviews

## 2027-01-09, at 61dc34f

Three bugs, all small. None put a wrong quantity on file, or lost a filing.

Times are US Central, in 2027. "Filed" means that the example was mended and filed at 9 am on Monday, March 1, for Tuesday, at 61,500. "Lakeport" is Lakeport City from Sage Basin.

### Bugs

**1. Holding Space on the File button as a cycle closes files in the next cycle.**

- **Input.** Filed. Set Lakeport to 19,000, balance, and open the review. Just before 1 pm on Monday, with Timely showing, hold Space down on "File this revision", so that the key repeats as a keyboard's does. Let go after 1 pm.
- **Right answer.** Nothing is filed, and the page says why. README.md: if the cycle "closes while the button is down, nothing is filed".
- **What it did.** It filed "No. 2, Evening", at 62,500, though the press began in Timely. Seen in Chromium, and in a page test with `key_down`, `wait_until`, `key_repeat` and `key_up`.

**2. An Undo that's refused after another tab took a filing back loses a step for good.**

- **Input.** Filed. Enter Lakeport as 17,000, then 16,000, then 15,000. Another tab takes back No. 1, and this one misses the news: `meanwhile(tab, false, other => take_back(other, 1))`. Press Undo twice, and then Redo twice.
- **Right answer.** The first Undo may be refused, but the next gives 16,000. README.md says that after taking back, the Undo steps "stay as they are, in other tabs too", and the page says of the refused Undo that "nothing was done".
- **What it did.** Lakeport read 15,000 (refused), 17,000, 15,000 and 15,000. Neither Undo nor Redo can reach the draft with 16,000 again. Seen only in a page test. In Chromium, a frozen tab and one in the back/forward cache both caught up in time.

**3. After the browser is killed, the page blames another tab for erasing the day.**

- **Input.** With one tab open: Filed. Start Wednesday, and start over with an empty form. A second later, kill Chromium with SIGKILL. Open it on the same profile, and visit the page.
- **Right answer.** The empty Tuesday, with no warning, since there was no other tab and nothing was lost.
- **What it did.** It showed the right day, under a warning that stays until it's dismissed: "Another tab has erased Tuesday, March 2, 2027, and started it afresh. This is the new one." Seen in both of two tries.

### For the owner to decide

README.md names each of these. I tried them, and each could hurt a shipper.

1. **Should the question warn that taking back will lock in more gas?** Filed, and Lakeport filed at 1,800 as No. 2. At 6 pm on Tuesday, 975 has flowed to Lakeport. Taking back No. 2 makes that 9,750, so 1,800 can never be filed again. The question doesn't mention it.
2. **Should a filing be past taking back 15 hours before its gas moves?** Filed, and Lakeport filed at 21,000 at 5:58 pm on Monday. At 6:01 pm the page refuses: "Gas already counts as flowed". The ticket allows it on any open day. This is README.md's open question.
3. **Should setting the clock back reopen a closed day?** Filed. After Tuesday has closed, set the device's clock to Monday noon and reload. No. 1 can be taken back, and Tuesday then has "Nothing filed".
4. **Is it all right that the page can forget what has flowed?** It does when you start over after moving on by hand, when you start today late, and when a saved day can't be read. In the last case the warning went once I changed the draft, the day then said "Nothing filed", and Lakeport filed at 0 though 6,750 had flowed.
5. **Should a tab with unsaved work still file, once another tab has saved that day?** Mine filed Lakeport at 100 in Timely, after the other had moved on to Intraday 3, where 9,750 had flowed. It says "filed, but your latest work isn't saved", and can never save it. If the other tab erases the day instead, an unsaved filing goes too, and the notice doesn't mention it.
6. **Is it all right that two tabs saving at one instant lose a change in silence?** When I forced that in Chromium, an entry was lost ten times in ten. A person could hardly do it by hand.
7. **Should contracts have an hourly limit, and small deliveries pay fuel?** All 61,500 can be filed for the last 11 hours of a day. From Salt Dome to Elk River Power, 90 Dth pays no fuel, where 9,000 pays 50.

### What else I tried, and found sound

I read the rules, the storage code and the form's views, and then used page tests and the built site in Chromium.

- **Questions:** midnight passing, or another tab starting tomorrow, while Start is being asked; Cancel afterward; Ctrl+Z under a question.
- **Doing it twice:** double clicks on Take back and on Remove, and on "Take it back" with the File button right beneath it.
- **Entries:** one half typed as 6 pm passes, edits that reorder a sorted table, and limits of 0, -1, 1,000,000 and full-width digits.
- **Cuts:** in Intraday 2, above and below what has flowed, and one of them applied, filed, downloaded and taken back.
- **Storage:** killing the browser after filing and after taking back, a saved day cut short, and Chromium's storage really filled.
- **Size:** 100 deliveries at up to 999,999, and 40 days of 100 deliveries with five filings each, where taking one back took about 0.1 s.
- **The rest:** 450 random steps, and pictures at 360 and 1280 px. I tried no other browser, and no real phone.
