{"id":"0668a13e0934b02a884d4fd210b44490","invitation":null,"settings":{"title":"Spring class","nights":14,"allowance":6,"day_seconds":86400},"nights_scored":3,"day":4,"day_ends_at":"2027-03-02T09:00:00.123Z","lighthouses":["albatross","gannet","petrel"],"standings":[{"place":1,"name":"ann","score":30}]}