// One testing station. It belongs to no connection, so it carries on if its program reconnects.

pub type Station { pub readonly opened: Moment }

pub fn Station.new(opened: Moment) -> Station { Station { opened } }
