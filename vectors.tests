// Public keys and signatures in base64, made with Python's cryptography package.
import codec
import ./rsa { PublicKey }

pub fn decoded(text: Str) -> List<u8> {
  codec.from_base64(text.replace("\n", "")) else panic("not base64")
}

pub fn key_of(text: Str) -> PublicKey { PublicKey.from_der(decoded(text)) else panic("not a key") }

// 2,048 bits, with the exponent 65537.
pub const log_key = """
  MIIBIjANBgkqhkiG9w0BAQEFAAOCAQ8AMIIBCgKCAQEAvzPKMgtOD8K564DhcvrflLpC7pjD3b1+7C2+PNcAoamVmOve6Hce
  pamFlUkKuk2rVXbmV8pL+AaqADlsF+g+LBP7mUywdlf9Fscu/+HoR/nqTamUvYBOFnHM2FzuEd/jxmdLlcW3++VHzFmZ+0FO
  4AlCYOPhXJnLSct1l8+AT04fjBFDv6vBT0fY6DiWqgsGhtwJo5w8E7UmwPluYmEZ69F3n4rSahN1hZ5creqtd+Ho76fbQK8c
  91NCHj2flZZUksg7bNXFjGdalEHyARE3MUC2siPH1NrdWmt/uus7E9i6lLilWoi8v2x9aWmh7draH3GadqcG4IcV1Dki8lmg
  qwIDAQAB
  """

// By log_key, of the head over entries at 10, 20 and 30 seconds.
pub const signature_of_three = """
  Mhj+LlnA7/y3Wb7nlrnnQcMp134MmcSqXn2fTjp1OJG3If7YFsSy5k8Rfi7178Mh58ewbxzP/Wqv7ak5L+EFEoZ+pQ4ac/hm
  BJi373k0Hi52UfzPSBz8tSG5C9ywfK+/pBFavRTduQLW78Ae9xqSFpKKTRsBwXOqwwf54/vmQ5wayAXIAf45EcZB6NxO9cok
  Jx9ALKka0X/tieGBV3d6zQrb2PGws11Z5miw13BpU92Gg7pWlLePs9j3vhBPY9DWOlqw+qzzx7ValTs23NrJoSnep8YnShBh
  Y36qWNQp0XukJh2YcsuYPGmuxhlVtcc+8us5DXlzKQ2mYe2aufYG6Q==
  """

// By log_key, of the empty head.
pub const signature_of_empty = """
  PqJ+wwccYMRBQGiZLu0y8et3IjmsOgK+Al/diXH4iD9h6GNhkU7dhPDk2xLOspnl10W98j4PDXVMFT0EEw0qbzEBk04PlYK8
  YiTcHZ9EBtUjCzsyNceADzw3UgI8TrPy02HjUyRFCWSJ2Kd3lATEz9rvk9su+ur7dCljIwAIzcjtLFZArU+6ot0gKTYH+VZr
  K/L+4iL6i96jXXNShVobQCT6CoUYRoy25iFmZuDpWEYRjeVu4sBmcB5/99nCmu40bPQwMivScRKFd0dqip+m/SVjehPNdoDL
  cvp1C2uS+8ScY99b49kXiaFSWgiOt665UeG12QpN6QEoPHD8inWaSw==
  """

// By log_key, of "hello".
pub const hello = """
  KAs9JTQmg8DllDIksJgJMGdnW7ZG/n0kwcsVwzPM+u22t6gQT6uk+7fBMxT81FQtfMX4dcbTBeti/l4P644SZ4ImZjQpp37b
  GOWscBd5F75tX8Bpq9d0/3Ng6LW96W4PEfj9HX0StNBOvtv/YoYNEZQNbwipbaod3CoVBIko734gAx14KwgvTn0aBIarYF8i
  G9Rru1r90636KAAXcKBLBfGqSCY3QBA3/PCPjH9UT82BeSlAG+vPJqSCdoHyF+HCaYaPIrlNbrvyR2ZgE5gPtCW1ezUPxHRU
  uFH84EUmF6aGAtQOYW3oSYb/JidQLTXKoeR4KlLVdpzStiwpTqVRyQ==
  """

// That signature plus the modulus.
pub const hello_unreduced = """
  5z8HVz90k4Off7MGI5LoxSGqSk8K3DqjrfjUAArNnJdMUJPvOCLDoWFGyF4HjqHY0jzezZEe/fIM/pd8A3ZQk5Yh/4DaHdbY
  L6zbb/lhX7hXrWn+aVfDFeUtwRKr+03y2GBIs0LKsLWWizWZXcdb8Z1Pz+yKykPpJfWKnFipPsw/jy676rPwncTy7L9CCmoo
  orB1Xvc552Mg6PmF0wFk8cMh57EJqiOtgo7sOmoBx69qaNEbXJrsHffElL+RrXgW/E7Kj48S+yNM26hSFKlG5WZsLVjXmU8y
  Er18mzBhK39Al4yzu/alCPN8j5DyGxCkwVYSoPncVyPoimVMQP7ydA==
  """

// By log_key, with short padding and other bytes after the digest.
pub const hello_badly_padded = """
  a0CUtFH8Z69hzggahEQuvw7Vz1yMMiGYjndCHi3yl5HIr2iYPb9OcsDqSnYHWHG1vc14Pylt4MsTtJrhlgbyg2RsJRnX5Qlx
  G4vxYiLJObn3tRQTfktiTen7/1urM7mmyWPC/l0Bblgs9ZtCvU8OKzh0Pwc+Vj/C+rH8/2grjcpoQcC8c9ixVFmV9A2zkufL
  DH5o/TPF3G7ibHUQ93m5iL1A+fksEHz58w/0dYzqKFGVsAsv7jkkqNCxvNDeGOUCRpDT9+7jZdgz9O3E6bJ7bQsJ5OxJdDFF
  2Y9vQjxUWS6xcecHyDjj/hhcsNK0OSoR+8GXeNQEOo0SQCzK5HbJBQ==
  """

// 3,072 bits, with the exponent 3.
pub const other_key = """
  MIIBoDANBgkqhkiG9w0BAQEFAAOCAY0AMIIBiAKCAYEArOCdOr3SGzO5wyo5LF3lGKKcRSz9kanfTivemYme6cxz0moE99p+
  9DcDCZ8H49orU/JjllznB1WR55rkINRpq0uUY/FDqVy5flL7EwMqm0OKZsD9oZLFJi25Njl1b0bzkG+uL47lQQQb6MUzmyFS
  HI7B9PXQDLTNLqNH6x6yWK7ZzTUygFV3LOfNas4klq0/V55+WlEs9QTus96NZpM/sywuakTOTEDUvVN+ERCFhF52UEDkK/0k
  spPQp54NLI4vQId46DjEMjTIQ13DlBnjxm3gJNXvfGzHFxnozkv+nOT/t6V6ZIKSQaffHxR6NmkBzEUwmIAL0Ctr1h7lvJ8M
  8jjJ2uNGQ6WxlvMK4RVZgSfmkyuYosxTcsHAU1wu9FgTbzb8BoDHDGg9pnwuyqZjbC0NfwhzVkJw9M9s2QdwG8v24fBkpvuK
  I44WtE2O2U711+odGtxDGLxEoDsUHFmP+h5czZFiIRYKsPL599E9M/whc1Y7q6ysNZuc0UyogTMLAgED
  """

// By other_key, of "hello".
pub const other_hello = """
  j6cnHgzn75ADobDAOtYMrkuIaWVsl69Ys1MEajH0nCb5ymbiLr/snOKDbShDFpJxrvR0aYUe7EVKTRzXvsZTfAjo1VetDa0d
  NuxHmojsT++AzrKCgwPXcgwsccVgOOmuxNRyoTPuVVvDLftuZg9W5GLK6Y6oDcffVGt007gPYzO5ECegh5r7vLx+mHLD3FWn
  aV0qcIlSHg3gQuNBTJNNWWMf34I6sjv+vJqhcoMCNIXnr1vxDIa/OYEt8e5LWxmQk6yJAUgG6zpNpgNOP8o4fwGkIpAnPdje
  t0zlrhcWXTGIGS4y2e+k2VuWEAo2DSxWbAsoRXWts39KCrrDOUhR1hE23y8PITl4WFuYhTN30TLGSqDMadnhTc0RADEL/TOp
  kCBbJGIci0Kr73ZtkN3Fm7LfcUgvilyRkfWmMKM3ZEkT0iDbBQu7IE7td9+UaZ4qgKl1JuTdp4M5l2BjnaNgxKN8Zxv0GeZ0
  qILYgwzoedyNzm/3Y0Rv9MX4Wy14u9Mw
  """

// 2,049 bits, so its signatures take 257 bytes.
pub const uneven_key = """
  MIIBIjANBgkqhkiG9w0BAQEFAAOCAQ8AMIIBCgKCAQEBKyCeK7ePUp8Mm/OxfYWUVe3GmamDiMDAB8yehayV4Y67aZEJ+/e0
  QjTEAI0xg8cpZM/hJrT+3MD77oG1hhcxT6r+/h2jfBUdYlB948ttrC1I3EPWKWb1xvw+0USi+WaghURNG3viF5IIaUjyRrdO
  15p2qd7WCrQ4pcwRSd5GsHZqpFHWn6Vs3nNM4T2EHa4LUODoU5T+ggMs4u5BVHaKS7xHVoEINGsRgdE9FGKdU9vkU3YD6FO+
  gbbAh4yPt6x1zkPGt8v5gfJb0QESKw5DrUt1lbNn1BaazONyvk2e9onmEM/zCu0jX2D9cO+xWl4DDQNsUYpKFC1egNvO3kZD
  XQIDAQAB
  """

// By uneven_key, of "hello". Its first byte is 0.
pub const uneven_hello = """
  AD5T3xXg9xwuZmIOvYdy6/jU/YZAinYd+IteqYIEy+LJ9vY28O5DVAATZYVPHeDRyt6gTfHUYHToqAjy9IVbF3XPRBxSXNTh
  eABk5wlZPlOiSed+FAyWWgNCtyISfStMThLvXz2wIBxXG2j5PatWa7Pe8EesvIgpJ/mUxfYpIGjC+zZv4mqlRLY/aleNExmH
  UclMDJCiZxKbPPkW/TwK4cyqq2Wa2zANCXyBuxKpiS+wnUYWrkHRevRHT9ueKpXsym24TZJOpKWGDTdI2+9V/6tQHMY3TJff
  +w9ptQst8VqSW7xOnP96Y0A7us1H6fLH6NkBuvVnfugh29cOV1X90eQ=
  """

// 2,047 bits.
pub const short_key = """
  MIIBITANBgkqhkiG9w0BAQEFAAOCAQ4AMIIBCQKCAQBfmeUZBacH4Vz1wHC5fW/KXSF3TGHu3r92Ft8ea4BQ1MrMde90O49S
  1MLKpIVdJtWqu3Mr5SX8A1UAHLYL9B8WCf3Mplg7K/6LY5d/8PQj/PUm1MpewCcLOOZsLncI7/HjM6XK4tv98qPmLMz9oKdw
  BKEwcfCuTOWk5brL58Anpw/GCKHf1eCno+x0HEtVBYNDbgTRzh4J2pNgfLcxMIz16LvPxWk1CbrCzy5W9Va78PR30+2gV457
  qaEPHs/KyypJZB22auLGM61KIPkAiJuYoFtZEePqbW6tNb/ddZ2J7F1KXFKtRF5ftj60tND27W0PuM07U4NwQ4rqHJF5LNBV
  AgMBAAE=
  """

// Not an RSA key.
pub const ed25519_key = """
  MCowBQYDK2VwAyEAsTyfYE65P4J1Ir7a3Z9hdX6N0cBu1PgF+Cv5zaBILsE=
  """

// Two keys of 2,048 bits with their private exponents, for tests that sign heads of their own. They
// were made for these tests, and guard nothing.
pub const signing_key = """
  MIIBIjANBgkqhkiG9w0BAQEFAAOCAQ8AMIIBCgKCAQEAtnQ3+HU8zPxh0WBd7c/1auyweiXvYSKRPTNdzO4NvNrcMNpCzi/V
  1DBS1BE0dhfYU0zWGjYTqu99UXHGb+E6QJldiahQgSqYutMUeshgQoTe6vvebM/uk9xELctb4/zTo9pINxWzO9a7U8UKaWqq
  nm8GYL/vftHsxupAkbsn9b9Pf+UQJrYelweDizikhfmRllhLOv6otj2CWiTC7uLo8qYcezr6DDWxzrQF/3EWSf4c7HdpWTDJ
  4pCy/S6qbtXqc126IsA1ydj3x+9dlVj7sKb8oIiY4pL6aE41jn0TCCW1QKByEsU7OU0TQD1+XQ2qosXlvn6lEDkdvFG6sHC9
  awIDAQAB
  """

pub const signing_exponent = """
  SZYV/N9L5mDkEs4LFB8LnFRZ2Onz4flPGp/c9QoOAF1E8W8WApLIawwSW/WUcwyq8u3KbEfjJs3wfSimH/l2xRcV4q8/yNil
  QLRhTiQCrtFoFt3+l2RFlN0BonaiWRFfSnZ/KbhW0YuJgf+2c03SApREvkCrFzsThCZ2ZFBXjYUshGnRJz44mdvpZaaXZqKy
  lVFheEFx4ikIuWvo2LC3hkOGqD5RYfbb+MtBDDm1ehNSH3z4X0qs5nidFF8ICbsGOMNgBCvUAcwKVRFHZlDoaJQxcRDi5ijU
  4Q0vpI5kU3IS+KGz6KKtsZ5SPJtYj57cbdWejE3Jg5w9XlW7GciSAQ==
  """

pub const stranger_key = """
  MIIBIjANBgkqhkiG9w0BAQEFAAOCAQ8AMIIBCgKCAQEAt2wsd7i2wrefUgjFLHAj8q/MiWuGqoTNRxqN9H5GKoTiwN2/AXn3
  TW5HjKW7SxfDP6SOuZFTFslVAOYyXRsgbcrcfV/sNMKjyn6/Obo4Jv5VvAA/Ew4v4wqsjQX3Qf9zX2rvtYUe6WSlpY/RDGs/
  v4QN4fN81Ucj7DLZgtYegF3MsdVcsI9qZ6X3gCdy9RTMoV/gevZdp9K8B99KZTjaXVBvJmspXcQugMr2s8HV3A0F99hn6x3r
  5jC1gu9Jm7MyEn5YIBVtOz3pnEJkPtLTKiMuv/7lBj1z2u0/ixYtqcd964/3E5vqiGqYgwbB0kkTeJ0NYOEmJQO9Nt1O+BMk
  VwIDAQAB
  """

pub const stranger_exponent = """
  OliHoKG6SSA95stxZRxa4wT27DOvB6js35Rb2Y0dZsMUmkMvUhnpB9FvoxbJCC8L5b/DwtWud44dowaWuLU7UJF6J8uOiI3t
  qik9TPCmkgjPXtk5NyeJJhCsKMPgDjdjDNQoYjZxSc7BPnQMDIZFJfesrtZUPEe/7o+STyMrWqtxeOrVefFLAk9GUREYQ6fM
  uAt/4NHKx+LEB2KOzAtuEYzxoODmh2FWaR+H6IotKe1PM9BdzwU4clUKaaEjPSVUzalRh+R2Efu8/ExUyLql0Oe/0NDvynXl
  RlUnZ+ttSUmj44PC4/BLRVzCUnDcFvzY4mekqWOOpNkjTetU3nvl8Q==
  """
