// A flood in a made-up country, with every kind of trouble that real reports have.
pub const gazetteer: Str = embed "gazetteer.csv"
pub const reports: Str = embed "reports.csv"
