must only panic explicitly

import ./calls { make_every_call }

fn main() { make_every_call(Env.args().map(arg => "{arg}")) }
