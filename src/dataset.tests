// Solo lacks day 12, which Bogor has, and has day 15, which Bogor lacks.
const sample_json = `{"kinds":["subuh"],"references":[{"town":"Bogor","days":`
  + `[[10,[260]],[11,[261]],[12,[262]],[13,[263]],[14,[264]]]}],`
  + `"towns":[{"name":"Solo","reference":0,"spans":[[10,11],[13,15]],`
  + `"adjustments":[{"offsets":[[10,-17],[14,-16]],"exceptions":[[11,250],[15,249]]}]}]}`

test "a time is its exception, or else the reference's time plus the offset" {
  dataset = json.decode<Dataset>(sample_json)
  solo = dataset.towns[0]
  expect List.filled_by(8, i => solo.time_on(dataset.references[0], 9 + i, 0))
    == [none, 243, 250, none, 246, 248, 249, none]
}

test "the dataset's format stays as the app expects it" {
  expect json.decode<Dataset>(sample_json).to_json() == sample_json
}

test "consecutive days share a span" {
  expect spans_of([]) == []
  expect spans_of([1, 2, 3, 5, 7, 8]) == [(1, 3), (5, 5), (7, 8)]
}
