{"route":"1","day":"2026-11-03","trips":[{"scheduled":"08:00","is_rush":true,"status":"served","record_id":2,"delay_seconds":300,"is_shortened":false,"is_off_schedule":false,"is_bunched":false,"covered_meters":10000,"earned_centavos":5000,"deduction_centavos":0,"fine_centavos":0,"waived_centavos":0},{"scheduled":"08:10","is_rush":true,"status":"missing","is_shortened":false,"is_off_schedule":false,"is_bunched":false,"covered_meters":0,"earned_centavos":0,"deduction_centavos":0,"fine_centavos":2000,"waived_centavos":0}],"unmatched_record_ids":[1]}
{"route":"2","day":"2026-11-03","trips":[{"scheduled":"08:00","is_rush":true,"status":"served","record_id":3,"delay_seconds":300,"is_shortened":false,"is_off_schedule":false,"is_bunched":false,"covered_meters":10000,"earned_centavos":5000,"deduction_centavos":0,"fine_centavos":0,"waived_centavos":0},{"scheduled":"08:10","is_rush":true,"status":"served","record_id":4,"delay_seconds":-300,"is_shortened":false,"is_off_schedule":true,"is_bunched":true,"covered_meters":10000,"earned_centavos":5000,"deduction_centavos":1500,"fine_centavos":0,"waived_centavos":0}],"unmatched_record_ids":[]}
{"route":"3","day":"2026-11-03","trips":[{"scheduled":"08:58","is_rush":true,"status":"missing","is_shortened":false,"is_off_schedule":false,"is_bunched":false,"covered_meters":0,"earned_centavos":0,"deduction_centavos":0,"fine_centavos":2000,"waived_centavos":0}],"unmatched_record_ids":[5,6]}
