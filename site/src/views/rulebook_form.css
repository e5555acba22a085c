.rule { line-height: 2.2; }
select { display: inline-block; width: auto; }
