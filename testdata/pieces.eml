Content-Type: multipart/mixed; boundary=b

--b
Content-Type: text/html

<html><body>the rain<br/>comes</br>knocking</body></html>
--b
Content-Type: image/png

--b
Content-Type: text/html

<html><body>like it lives here</body></html>
--b--
