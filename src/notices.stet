// How a retirement is shown, to the team and in a feed, and when its guidance is withheld.
import format
import json { Json }
import time { Date }
import ./feature { Feature }
import ./replacements { is_retired, is_staying }
import ./state { Retirement, Retirements }

// Guidance may speak of anything that's saved with it, so it's current only while all of that
// stays. Otherwise it's withheld from feeds.
pub spec fn is_guidance_current(retirements: Retirements, retirement: Retirement) -> Bool {
  is_staying(retirements, retirement.replacement)
    and every alternative in retirement.alternatives { is_staying(retirements, alternative) }
}

// Whether the saved guidance can stay through this change. It can't if it would stand beside
// another replacement, or be let out by dropping an alternative that it's withheld for.
pub fn can_keep_guidance(retirements: Retirements, saved: Retirement, changed: Retirement) -> Bool {
  changed.replacement == saved.replacement
    and saved.alternatives.all(
      offered => changed.alternatives.has(offered) or not is_retired(retirements, offered)
    )
}

// What everyone is shown. The replacement is the one that's recommended today, and the alternatives
// leave out that one, and any that are being retired.
pub data Terms is Json {
  id: Text,
  feature: Feature,
  retires_on: Date,
  due_on: Date,
  replacement: Feature,
  alternatives: List<Feature>,
}

// A retirement as the routes under /retirements show it. It has all that's saved, even what a feed
// hides, so that the team can edit that.
pub data TeamNotice is Json {
  terms: format.Flat<Terms>,
  guidance: Text,
  is_guidance_withheld: Bool,
  saved_alternatives: List<Feature>,
}

pub fn for_team(retirements: Retirements, id: Str, retirement: Retirement) -> TeamNotice {
  claim are_terms_of(result.terms.value, retirements, id, retirement)
  claim result.guidance == retirement.guidance
  claim result.saved_alternatives == retirement.alternatives
  claim result.is_guidance_withheld
    == (retirement.guidance != "" and not is_guidance_current(retirements, retirement))

  Retirement { feature, retires_on, guidance, .. } = retirement
  due_on = replacements.due_on(retirements, retirement)
  replacement = replacements.recommendation(retirements, retirement)
  retired = retired_alternatives(retirements, retirement)
  alternatives =
    retirement.alternatives.filter(offered => offered != replacement and not retired.has(offered))
  TeamNotice {
    terms: format.Flat(Terms { id, feature, retires_on, due_on, replacement, alternatives }),
    guidance,
    is_guidance_withheld: not guidance.is_empty()
      and (not retired.is_empty() or is_retired(retirements, retirement.replacement)),
    saved_alternatives: retirement.alternatives,
  }
}

// A retirement as a feed shows it, whoever reads that. It can't hold withheld guidance, and has no
// place for the saved alternatives.
pub type FeedNotice {
  pub readonly terms: format.Flat<Terms>,
  pub readonly guidance: Text,
  pub readonly is_guidance_withheld: Bool,
}
  claim if @is_guidance_withheld { @guidance == "" }

pub FeedNotice is Json

pub fn for_feed(retirements: Retirements, id: Str, retirement: Retirement) -> FeedNotice {
  spec is_current = is_guidance_current(retirements, retirement)
  claim are_terms_of(result.terms.value, retirements, id, retirement)
  claim result.guidance == if is_current { retirement.guidance } else { "" }
  claim result.is_guidance_withheld == (retirement.guidance != "" and not is_current)

  TeamNotice { terms, guidance, is_guidance_withheld, .. } = for_team(retirements, id, retirement)
  FeedNotice {
    terms,
    guidance: if is_guidance_withheld { "" } else { guidance },
    is_guidance_withheld,
  }
}

spec fn are_terms_of(
  terms: Terms,
  retirements: Retirements,
  id: Str,
  retirement: Retirement,
) -> Bool {
  terms.id == id
    and terms.feature == retirement.feature
    and terms.retires_on == retirement.retires_on
    and replacements.is_due_on(terms.due_on, retirements, retirement)
    and is_staying(retirements, terms.replacement)
    and (if is_staying(retirements, retirement.replacement) {
      terms.replacement == retirement.replacement
    })
    and terms.alternatives == retirement.alternatives.filter(alternative => {
      alternative != terms.replacement and is_staying(retirements, alternative)
    })
}

fn retired_alternatives(retirements: Retirements, retirement: Retirement) -> List<Feature> {
  claim result == retirement.alternatives.filter(offered => not is_staying(retirements, offered))

  retirement.alternatives.filter(offered => is_retired(retirements, offered))
}
