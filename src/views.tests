import bytes
import codec
import ./submission { Upload }

// These are rows that the last build without percentiles saved, for the example in README.md. The
// pending one has compared `latency_ms`, and the upload is that of `error_rate`.
const finished_row = """
  hlAtlk0mluuySL56/oO6QiRL1osZ5CWiAxEzssKl5huUrgOBhKgMOV26da6KG0rXgUCCWqxF5OKq8dJNYhCYPwaCWqxF5OIA
  AAAAAAAAAAaF3zDcUjpeELUZzkplcnJvcl9yYXRlAeL8qfHSTWJQP8AaNxkwdQAcNSzH+tuEqAw5Xbp1roocNSzH+tuCWqxF
  5OIAAAAAAOBZQAaCWqxF5OIAAAAAACBZQAaF3zDcUjpeELUZzkpsYXRlbmN5X21zAOIAAAAAAAAUQMAaNxoQzQ4BwD6ZAAKD
  IDCQS8NSHAB0O6QLGRwlGUwdRnYyLjQuMKIEqAw5Xbp1roocNSzH+tuCWqxF5OIAAAAAAOBZQAaCWqxF5OIAAAAAACBZQAaF
  3zDcUjpeELUZzkpsYXRlbmN5X21zAOIAAAAAAAAUQMAaNxoQzQ4bSteBQIJarEXk4qrx0k1iEJg/BoJarEXk4gAAAAAAAAAA
  BoXfMNxSOl4QtRnOSmVycm9yX3JhdGUB4vyp8dJNYlA/wBo3GTB1
  """

const pending_row = """
  hlAtlk0mluuySL56/uAAAoMgMJBLw1IcAHQ7pAsZHCUZTB1GdjIuNC4woQSoDDldunWuihw1LMf624JarEXk4gAAAAAA4FlA
  BoJarEXk4gAAAAAAIFlABoXfMNxSOl4QtRnOSmxhdGVuY3lfbXMA4gAAAAAAABRAwBo3GhDNDg==
  """

const upload_row = """
  gq6Kmq+F3zDcUjpeELUZzkplcnJvcl9yYXRlAeL8qfHSTWJQP8AaNxkwdYI5Xbp18QZ7FK5H4XqUP1g5tMh2vp8/O99PjZdu
  kj+amZmZmZmZP3sUrkfheqQ/ukkMAiuHlj/xBgAAAAAAAAAA/Knx0k1iUD8AAAAAAAAAAAAAAAAAAAAA/Knx0k1iYD8AAAAA
  AAAAAA==
  """

fn saved<T: bytes.Bytes<bytes.InStore> + Owned>(row: Str) -> T {
  cell = codec.from_base64(row.replace("\n", "")) else panic("a row is in base64")
  bytes.read_row<T>(cell) else panic("an old row can't be read")
}

test "an analysis from before percentiles keeps its figures, and a pending one finishes" {
  var analysis = saved<Analysis>(each(finished_row, pending_row))
  if analysis.report is none {
    upload = saved<Upload>(upload_row)
    analysis.record(scoring.compare(upload.metric, upload.samples, upload.entries))
  }

  shown = details("id", analysis)
  expect shown.overview.value.score == 97 and shown.overview.value.verdict == Verdict.fail
  expect shown.vetoed_by == ["error_rate"]
  expect shown.metrics.map(it => it.p_value) == [0.001082251082, 0.944805194805]
  expect shown.metrics.all(it => it.whole_p_value == it.p_value and it.percentiles.is_empty())
  expect shown.metrics.all(it => it.valid_range is none and it.baseline.glitches == 0)
}

// The last build without ranges saved this, for an error rate whose baseline has one -1.
const glitched_row = """
  hlAtlk0mluuySL56/oO6QiRL1osZECehAxEzssKl5hwotVxm4YaoDO1LOV26da6KO58cKLVcZuEcKLVcZuGCWqxF5OIAAAAA
  AAAAABg8glqsReTiAAAAAAAAAAAYPIXfMNxSOl4QtRnORmVycm9ycwHi/Knx0k1iUD/AGjcZECdgAcBiCB6A1mVGfmQGAYMg
  MJBLw1IcAHQ7pAsZHCUZTB1CdjGhBqgM7Us5Xbp1roo7nxwotVxm4RwotVxm4YJarEXk4gAAAAAAAAAAGDyCWqxF5OIAAAAA
  AAAAABg8hd8w3FI6XhC1Gc5GZXJyb3JzAeL8qfHSTWJQP8AaNxkQJ2A=
  """

test "an analysis from before ranges keeps its figures, and shows no range and no glitches" {
  shown = details("id", saved<Analysis>(glitched_row))
  expect shown.overview.value.score == 100 and shown.overview.value.verdict == Verdict.pass
  expect shown.metrics[0].p_value == 0.96808499332
  expect json.encode(shown).contains(
    `"valid_range":null,"baseline":{"count":60,"median":0,"glitches":0},`
      + `"canary":{"count":60,"median":0,"glitches":0}`
  )
}
