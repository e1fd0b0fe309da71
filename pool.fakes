// Returns an empty pool that has the reserve it would have after some draws, to save tests from
// making millions of them.
pub fn pool_after(draws: Size) -> Pool { Pool { draws: min(draws, max_draws) } }
