// Says what has become of each address, for the reports.
part of crawl

// The fate of each address in the ledger, if the run ends now. `ending` says why it does.
pub fn Crawl.fates(self, ending: Str) -> List<Fate> {
  claim result.size == @ledger.entries.size
  claim every fate in result {
    if fate is :aliased(to, _) { to < result.size and result[to] is :saved(_) }
  }

  @ledger.follow_aliases(List.filled_by(@ledger.entries.size, id => @fate(id, ending)))
}

fn Crawl.fate(self, id: Id, ending: Str) -> Fate {
  match @ledger.entries[id].state {
    // This is worked out from the rules as they stand, so no alias outlives its rule.
    :waiting | :skipped(_) | :excluded(_) if @alias_of(id) is some(twin) => {
      :aliased(twin.id, "differs only in {twin.parts.join(" and ")} from")
    }
    :waiting if @variant(id) is some(variant) => {
      difference =
        "differs only in {variant.parts.join(" and ")} from {@address_of(variant.original)}"
      :skipped("{difference}, and such variants kept bringing nothing new")
    }
    :waiting if @lineup.usual.is_abandoned(@lineup.usual_line(id)) => {
      :skipped("in the abandoned pattern {@lineup.usual_line(id)}")
    }
    :waiting => :skipped(ending)
    :saved(file) => :saved(file)
    :copy_of(original) => :aliased(original, "has the same text as")
    :redirected(target) => :aliased(target, "redirects to")
    :failed(why) => :failed(why)
    :skipped(why) => :skipped(why)
    :excluded(text) => :skipped(exclusion.detail(text))
  }
}

// Whether the site is down, or a spell has left an address that got its notice unfetched.
pub fn Crawl.is_cut_off(self) -> Bool {
  @lookout.is_site_down or @lookout.noticed.any(id => @is_waiting(id))
}

// The addresses that are on another site only by their scheme or a "www.".
pub fn Crawl.near_misses(self) -> List<Text> {
  @ledger.entries.filter_map(entry => {
    if @scope.is_near_miss(entry.address, entry.state) { entry.address } else { none }
  })
}
