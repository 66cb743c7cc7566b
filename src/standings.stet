// How one case of a tour has gone, as the score lists it.

pub type Status = open | solved | lost

pub data Standing { status: Status, spent: Int, par: Int }
