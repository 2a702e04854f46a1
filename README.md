# exact_sum

Adds doubles exactly and rounds once, so a total has the same bits for any order or number of
threads.
