// What a grower says about a block. A form shows the message that follows each `where`.
import json { Json }
import ./weeks { Week }

pub type BlockName = Text
  where not it.is_blank() and it.char_count() <= 60, "Enter a name of up to 60 characters."

pub type Hectares = Decimal(2) where 0.01 <= it <= 1_000, "Enter an area from 0.01 to 1,000."

// `week` is when it's planted. Its grower allows any week from `earliest` through `latest`.
pub data Block {
  name: BlockName,
  hectares: Hectares,
  variety_id: Text,
  week: Week,
  earliest: Week,
  latest: Week,
  is_planted: Bool,
} where earliest <= week <= latest, "The planting week has to be among the weeks that you allow."

// A grower enters all of a block. Whose it is, is saved outside this record.
pub Block is Json
