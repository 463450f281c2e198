// Events and replies that many scenes use.
import json

pub const ann_alone = `{"fields":{"train":"IC 5"},"personal":{"t-ann":{"name":"Ann Ash"}}}`

pub const ann_and_bo =
  `{"fields":{"train":"IC 7"},"personal":{"t-ann":{"name":"Ann Ash"},"t-bo":{"name":"Bo Birch"}}}`

pub const bo_without_ann =
  `{"position":2,"fields":{"train":"IC 7"},"personal":{"t-bo":{"name":"Bo Birch"}},"erased":1}`

pub const only_anns_name = `{"personal":{"t-1":{"name":"Ann"}}}`
pub const only_bos_name = `{"personal":{"t-2":{"name":"Bo"}}}`

pub const no_notices = `OK {"notices":[]}`

// Each notice is a number, a traveler and its positions.
pub fn notices_reply(notices: [(Int, Str, List<Int>)]) -> Text {
  listed = notices.map(((id, traveler, positions)) => {
    "\{\"notice\":{id},\"traveler\":\"{traveler}\",\"positions\":{json.encode(positions)}}"
  })

  "OK \{\"notices\":[{listed.join(",")}]}"
}
