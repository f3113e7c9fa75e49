From - Mon Jan  4 09:00:00 2027
Content-Type: text/plain; charset=iso-8859-15

i don’t know… why

From - Mon Jan  4 09:00:00 2027
Content-Type: text/plain; charset=utf-8
Content-Transfer-Encoding: quoted-printable 

caf=C3=A9
