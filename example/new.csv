query,position,listing
night shift nurse,1,101
night shift nurse,2,102
night shift nurse,3,105
night shift nurse,4,103
remote python developer,1,201
remote python developer,2,202
remote python developer,3,203
remote python developer,4,204
part time barista,1,301
part time barista,2,302
part time barista,3,303
part time barista,4,304
cdl driver,1,403
cdl driver,2,401
cdl driver,3,404
cdl driver,4,402
entry level accountant,1,501
entry level accountant,2,502
entry level accountant,3,503
entry level accountant,4,504
warehouse,1,406
warehouse,2,104
warehouse,3,405
warehouse,4,403
