// What the advice means for the mill, once its pairs have come from `compare_all`.
part of advice

import ../comparison {
  bags_the_feed, compare, compare_all, does_the_job, gives_the_reason, has_the_bags_figures,
  is_sifted_from, keeps_up,
}
import ../job { Job }
import ../mill { Mill }
import ../passes { keeps_more, the_rank_is_exact }
import ../screen { Screen }
import ../setting { Setting }
import ../smoothing { smooth, smooth_powder }

// These are the pairs that the page advises on.
fn pairs_in(mill: Mill) -> List<Pair> {
  claim every pair in result { is_of(mill, pair) }
  claim every pair in result { is_sifted(pair) }
  claim every pair in result { is_judged(pair, mill.job) }
  claim every setting in mill.settings.all {
    every screen in mill.rack.screens {
      any pair in result { pair.setting == setting and pair.screen == screen }
    }
  }

  pairs_of(compare_all(mill))
}

spec fn is_of(mill: Mill, pair: Pair) -> Bool {
  mill.settings.all.has(pair.setting) and mill.rack.screens.has(pair.screen)
}

spec fn is_sifted(pair: Pair) -> Bool {
  pair.line == smooth(pair.screen.held) and is_sifted_from(pair, smooth_powder(pair.setting.grind))
}

spec fn is_judged(pair: Pair, job: Job) -> Bool {
  pair.is_recommended() == does_the_job(pair, job)
    and (not pair.is_recommended() or keeps_up(pair, job))
    and bags_the_feed(pair, job)
    and has_the_bags_figures(pair, job)
    and gives_the_reason(pair, job)
}

// The advised pair meets every limit, by its own setting's curve and capacity, and no other pair
// that does keeps more aroma. If any pair meets them, one is advised.
pub proof fn the_advised_pair_is_the_best(mill: Mill) {
  claim if pairs_in(mill) returns pairs and advise(pairs) is :use(pair) {
    is_of(mill, pair)
      and is_sifted(pair)
      and does_the_job(pair, mill.job)
      and keeps_up(pair, mill.job)
  }

  claim if pairs_in(mill) returns pairs {
    every other in pairs {
      not does_the_job(other, mill.job)
        or (advise(pairs) is :use(pair) and not has_more_aroma(other, pair))
    }
  }

  if pairs_in(mill) returns pairs and advise(pairs) is :use(pair) {
    prove every other in pairs {
      if does_the_job(other, mill.job) { not has_more_aroma(other, pair) }
    } by {
      the_rank_is_exact(
        other.passing(),
        other.setting.aroma_loss,
        pair.passing(),
        pair.setting.aroma_loss,
      )
    }
  }
}

spec fn has_more_aroma(pair: Pair, other: Pair) -> Bool {
  keeps_more(pair.passing(), pair.setting.aroma_loss, other.passing(), other.setting.aroma_loss)
}

// Of one setting's screens, the best is the one at the top of its table.
pub proof fn the_best_is_listed_first(setting: Setting, screens: [Screen], job: Job) {
  claim if compare(setting, screens, job) returns compared
      and advise(compared.pairs) is :use(chosen) {
    chosen == compared.pairs[0]
  }

  if compare(setting, screens, job) returns compared and advise(compared.pairs) is :use(chosen) {
    first = compared.pairs[0]
    prove first.is_recommended() and first.passing() >= chosen.passing()
    the_rank_is_exact(chosen.passing(), setting.aroma_loss, first.passing(), setting.aroma_loss)
    prove first.passing() == chosen.passing()
  }
}

fn fed_at(mill: Mill, feed: Rate) -> Mill { Mill { ..mill, job: Job { ..mill.job, feed } } }

// The feed that's offered is slower, and with it, the pair that was named is recommended.
pub proof fn the_slower_feed_works(mill: Mill) {
  claim if pairs_in(mill) returns now and advise(now) is :slow_down(named, feed) {
    feed < mill.job.feed
      and if pairs_in(fed_at(mill, feed)) returns slowed {
        any pair in slowed { is_same_pair(pair, named) and pair.is_recommended() }
      }
  }

  if pairs_in(mill) returns now and advise(now) is :slow_down(named, feed) {
    prove now.has(named) and named.verdict == :overloads
    prove feed < mill.job.feed
    if pairs_in(fed_at(mill, feed)) returns slowed {
      prove is_of(fed_at(mill, feed), named)
      again = same_pair(slowed, named)
      prove again.line == named.line
      prove again.passing() == named.passing()
      prove again.outcome?.bag == named.outcome?.bag
      prove again.is_recommended()
    }
  }
}

// If no pair does the job, but one would at some other feed, at least that feed is offered.
pub proof fn no_feed_is_overlooked(mill: Mill, feed: Rate) {
  claim if pairs_in(mill) returns now and pairs_in(fed_at(mill, feed)) returns other {
    if advise(now) is not :use(_) and advise(other) is :use(_) {
      advise(now) is :slow_down(_, offered) and offered >= feed
    }
  }

  if pairs_in(mill) returns now and pairs_in(fed_at(mill, feed)) returns other {
    if advise(now) is not :use(_) and advise(other) is :use(chosen) {
      prove other.has(chosen) and chosen.is_recommended()
      refused = same_pair(now, chosen)
      prove refused.line == chosen.line
      prove refused.passing() == chosen.passing()
      prove refused.outcome?.bag == chosen.outcome?.bag
      prove refused.verdict == :overloads
      prove refused.top_output() >= feed.units * 100
    }
  }
}

spec fn is_same_pair(pair: Pair, other: Pair) -> Bool {
  pair.setting == other.setting and pair.screen == other.screen
}

// Finds a pair from one comparison in another of the same settings and screens.
spec fn same_pair(pairs: [Pair], wanted: Pair) -> Pair {
  require any pair in pairs { is_same_pair(pair, wanted) }
  claim pairs.has(result) and is_same_pair(result, wanted)

  pairs.first_where(pair => is_same_pair(pair, wanted)) else wanted
}
