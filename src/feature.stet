// The parts of the processor's interface that can be used, retired or recommended.
import json { Json }
import unicode

// Names are compared exactly, so one with a stray space would silently match no traffic.
// `DayUse` packs names one to a line, so none may ever have a newline.
fn is_tidy(name: Str) -> Bool { name == name.trim() and name.bytes.all(byte => byte >= ' ') }

pub type Name = Text
  where 1 <= it.size <= 200 and is_tidy(it),
    "must have 1 to 200 bytes, with no control characters and no spaces at its ends"

// A whole call, such as "POST /v1/charges", or one of its fields.
pub data Feature { call: Name, field: Name? = none }
pub Feature is Json

pub type FeatureKey = (Text, Text)

// A whole call has "" for its field, which no Name can be.
pub fn Feature.key(self) -> FeatureKey { (@call, @field else "") }

fn is_visible(name: Str) -> Bool {
  name.char_list().all(c => unicode.is_printable(c) and not unicode.is_default_ignorable(c))
}

// A feature as the team gives it. A name that's pasted with a no-break or zero-width space would
// look right and match no traffic. Uploads and stored rows aren't held to this, since a merchant
// may really have sent such a name.
pub type VisibleFeature = Feature
  where is_visible(it.call) and is_visible(it.field else ""),
    "has a character that can't be seen, such as a no-break space"
