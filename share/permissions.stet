// What a role can allow. src/access.stet says which does, and the server tells the page.
pub type Permission = see_workshop | write_guides | keep_faults | administer
