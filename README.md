# Daily gas shipping request

A shipper's daily form for a made-up gas pipeline. It balances the gas that's put in against the gas that's taken out and the fuel that the compressors keep, maps the flow through every stretch of pipe, and previews which deliveries would shrink under a capacity cut.

It's a web page with no server, written in Stet. Stet's pages are experimental, and this one has been tried only in Chromium. Your work is saved in the browser, and nothing is sent to a pipeline.

    stet run --watch    # serves it at http://127.0.0.1:8080, and needs Node 22.15 or later
    stet prove          # proves the claims
    stet test           # runs the tests, some of them in Chromium
    stet release        # writes the site to site/dist

## Using it

1. **Request.** Give each delivery a quantity, a contract and a priority, and say what goes in at each source. The page opens with an example that has two mistakes. Problems are listed beside the form, most with a button that mends them.
2. **Trial cutback.** Press a figure on the map, and drag that stretch's limit down. The gas that would be lost is striped in red, all along its route. Nothing changes unless you apply the cut.
3. **Review and file.** File the balanced request, and download it as CSV.

Then choose a later cycle at the top to let time pass. Gas starts to flow, and your revisions have to respect it. Undo and Redo cover the draft, but not filing or the passing of time. The **?** button explains the terms, and can start over.

## The rules, and what's proved

These are proved for every input, by the claims in site/src/rules.

- **Receipts equal deliveries plus fuel, exactly.** No request is on file unless each source balances in whole dekatherms, and then its totals balance too. Fuel is the rate's share of what goes in, to the nearest unit. (day.stet, request.stet, fuel.stet)
- **No request on file overloads a contract.** (day.stet)
- **A revision never goes below what has flowed,** whether it lowers a delivery or leaves it out. Filing doesn't change what has flowed, and moving to a later cycle never lessens it. (day.stet)
- **No request is refused without a reason.** The list of problems is empty just when filing would succeed. (day.stet, problems.stet)
- **On a restricted stretch, lower priorities are cut first.** No delivery loses a unit while a lower one on that stretch has gas yet to flow. Equal priorities lose the same share of what has yet to flow, but for rounding each cut to a whole unit. (cutback.stet)
- **Deliveries that don't use the stretch are untouched.** (cutback.stet)
- **A cut takes no more than it has to, and never takes gas that has flowed.** It meets the limit unless more than that has flowed. The result balances, and can be filed if the request could. (cutback.stet)
- **The flows add up.** All the gas that reaches a station leaves it. (request.stet, network.stet)

These are only tested:

- Which stretches a route uses, its fuel rate, and the totals for each stretch, source and contract that the rules above are stated in. They're compared with figures worked out by hand.
- How much has flowed. The formula for one filing is proved, but carrying it from one revision to the next is compared with an hour-by-hour model.
- That gas which has moved stays on its route and contract, and that a request right at a limit is accepted.
- What each problem says, and what its button does.
- All of the page itself: its figures, the map and the bars, typing, saving, two tabs at once, undo, the download and the layout.

## What the brief left open

- The pipeline and its three contracts are fixed. A delivery draws on one source, and gas only flows east.
- A route's fuel rate is the sum of its stations' rates. Fuel is rounded for each delivery and kept back where the gas enters, so it doesn't count against a stretch or a contract.
- The five cycles follow North American practice, but you move the day on by hand, and no deadline is tied to the real clock. A gas day always has 24 hours.
- Gas flows evenly over what's left of the day, and a unit that has partly moved counts as flowed. A revision takes effect at its cycle's hour, so "flowed" means by then.
- Where "cut lower priorities first" meets "never go below what has flowed", the second wins. A low priority keeps what has flowed, and the cut moves up to the next.
- A trial restricts one stretch at a time, and its limit is for the whole day. Applying it balances every source.
- A quantity is at most 999,999, and a request has at most 100 deliveries.
- Only the current gas day is kept. Starting the next one carries the draft over, and clears the filings.

## The code

site/src/rules has the rules, with no vars or views. desk.stet has what's saved, trial.stet has the trial's state, and views/ draws them.

The page uses Stet's look, data_table, undo, icons, tabs, dialogs, toasts, tooltips and shortcuts. It leaves these parts out:

- data_table's grid, since a form of a few rows reads better with its fields always showing than with a cell cursor.
- extra/sortable, since priorities are five levels that deliveries can share, and not an order.
- extra/zoomable, since it would open the map too small to read on a phone. The map scrolls sideways there.
