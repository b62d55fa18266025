к€,‘~Љэ+зд5qМrWъ…Щ8 <у±¦*ьuЯ¦ч,[ўП