// Events and replies that many scenes use.

pub const ann_alone = `{"fields":{"train":"IC 5"},"personal":{"t-ann":{"name":"Ann Ash"}}}`

pub const ann_and_bo =
  `{"fields":{"train":"IC 7"},"personal":{"t-ann":{"name":"Ann Ash"},"t-bo":{"name":"Bo Birch"}}}`

pub const bo_without_ann =
  `{"position":2,"fields":{"train":"IC 7"},"personal":{"t-bo":{"name":"Bo Birch"}},"erased":1}`

pub const no_notices = `OK {"notices":[]}`
