// What the clerk has picked up to read, which hides the counter and the clock.

pub type Paper = letter | promises

pub var in_hand: Paper? = none

pub fn pick_up(paper: Paper) { @in_hand = paper }

pub fn put_down() { @in_hand = none }
